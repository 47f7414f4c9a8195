# How the Python scripts run the built program, $PROGRAM. To them, a font is its description's text.
import fcntl
import mmap
import os
import resource
import subprocess
from collections import namedtuple

# `file` is None if none was written. `seconds` is processor time.
Run = namedtuple("Run", "font options code report message file seconds")

# The scripts run side by side, and each holds this lock until it ends.
_lock = open(os.environ["PROGRAM"], "rb")
fcntl.flock(_lock, fcntl.LOCK_SH)


def wait_until_alone():
    """Beside the other scripts, a search of 20 s can take 30 s, even in processor time."""
    fcntl.flock(_lock, fcntl.LOCK_EX)


def pack(font, *options):
    before = resource.getrusage(resource.RUSAGE_CHILDREN).ru_utime
    command = [os.environ["PROGRAM"], "-", "packed", *options]
    done = subprocess.run(command, input=font, capture_output=True, text=True)
    seconds = resource.getrusage(resource.RUSAGE_CHILDREN).ru_utime - before
    return Run(font, options, done.returncode, done.stdout, done.stderr, take_file("packed"), seconds)


def take_file(path):
    """Removes the file, and returns its bytes. They're mapped and not read, as there may be 4 GiB."""
    if not os.path.exists(path):
        return None
    size = os.path.getsize(path)
    with open(path, "rb") as file:
        os.remove(path)
        return memoryview(mmap.mmap(file.fileno(), size, access=mmap.ACCESS_READ) if size else b"")
