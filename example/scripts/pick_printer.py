"""The version check doesn't help here, since an older Python can't compile the file."""
import sys

printer = "office"
if sys.version_info >= (3, 10):
    match sys.argv[1:]:
        case [room]:
            printer = room
print(printer)
