"""Runs the built program, $PROGRAM, for the scripts here and in slow/."""
import json
import os
import resource
import subprocess
import time
from typing import NamedTuple


class Run(NamedTuple):
    output: str
    seconds: float
    # Two runs can be compared by this, even on a busy or slow machine.
    processor_seconds: float


def run(corridor, *arguments, timeout=None):
    """Gives the corridor to a command, which has to succeed, and within any `timeout` seconds."""
    command, source = [os.environ["PROGRAM"], *arguments, "-"], json.dumps(corridor)
    start, used = time.monotonic(), processor_seconds()
    output = subprocess.check_output(command, input=source, text=True, timeout=timeout)
    return Run(output, time.monotonic() - start, processor_seconds() - used)


def processor_seconds():
    return resource.getrusage(resource.RUSAGE_CHILDREN).ru_utime
