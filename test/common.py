# What the scripts here share: writing the input files, and running the built program on them.
import os
import resource
import subprocess
import time

MINUTE, HOUR, DAY = 60, 3600, 86_400
TIME_LIMIT = 30


# The scripts count time in seconds from a day in 2017.
def stamp(seconds):
    return time.strftime("%Y-%m-%dT%H:%M:%SZ", time.gmtime(1_500_000_000 + seconds))


# The two CSV cells for a stretch of time.
def cells(start, end):
    return f"{stamp(start)},{stamp(end)}"


def save(name, *lines):
    with open(name, "w") as out:
        out.writelines(f"{line}\n" for line in lines)


# Returns the page, and the processor time that it took. The run has to succeed within the limit.
def run(*arguments):
    before = resource.getrusage(resource.RUSAGE_CHILDREN).ru_utime
    command = [os.environ["PROGRAM"], *arguments]
    page = subprocess.check_output(command, text=True, timeout=TIME_LIMIT)
    return page, resource.getrusage(resource.RUSAGE_CHILDREN).ru_utime - before
