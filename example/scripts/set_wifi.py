"""Joins the network that wifi.toml names. The fallback import lets it run before 3.11."""
try:
    import tomllib
except ImportError:
    import tomli as tomllib

import shell

with open("wifi.toml", "rb") as file:
    shell.run("nmcli", "connection", "up", tomllib.load(file)["network"])
