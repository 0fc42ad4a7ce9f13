"""Measures the built program's work, so that two runs can be compared on a busy or slow machine."""
import json
import os
import resource
import subprocess


def timed(corridor, *arguments):
    """What $PROGRAM prints, and the seconds of processor time that it takes."""
    command = [os.environ["PROGRAM"], *arguments, "-"]
    before = resource.getrusage(resource.RUSAGE_CHILDREN).ru_utime
    output = subprocess.check_output(command, input=json.dumps(corridor), text=True)
    return output, resource.getrusage(resource.RUSAGE_CHILDREN).ru_utime - before
