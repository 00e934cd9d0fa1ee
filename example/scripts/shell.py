import subprocess


def run(*command):
    return subprocess.run(command, check=True, capture_output=True).stdout
