"""What the scripts in this folder share. It has no #! line, so it isn't run as one."""
import os
import subprocess
import time


def run(*arguments, stdin=None):
    start = time.monotonic()
    command = [os.environ["PROGRAM"], *arguments]
    done = subprocess.run(command, input=stdin, stdout=subprocess.PIPE, text=True, check=True)
    print(f"{time.monotonic() - start:6.2f} s  {' '.join(arguments)}")
    return done.stdout


def money(cents):
    return f"{cents // 100}.{cents % 100:02}"
