"""Runs the built program against a limit on its processor time, for the scripts beside this."""
import os
import resource
import subprocess


def cpu_seconds():
    usage = resource.getrusage(resource.RUSAGE_CHILDREN)
    return usage.ru_utime + usage.ru_stime


def timed_run(arguments, stdin, max_cpu_seconds, timeout):
    """Returns the exit code and the lines that were printed."""
    before = cpu_seconds()
    done = subprocess.run([os.environ["PROGRAM"], *arguments], input=stdin,
                          stdout=subprocess.PIPE, timeout=timeout)
    spent = cpu_seconds() - before
    lines = done.stdout.decode().splitlines()
    print(f"{spent:.1f} s", *lines[-1:])
    assert spent < max_cpu_seconds
    return done.returncode, lines
