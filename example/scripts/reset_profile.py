"""The new argument is behind a version check, so this runs everywhere."""
import shutil
import sys

if sys.version_info >= (3, 8):
    shutil.copytree("template", "profile", dirs_exist_ok=True)
else:
    from distutils.dir_util import copy_tree
    copy_tree("template", "profile")
