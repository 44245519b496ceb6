"""What the scripts share: the pretend devices, and ways to run the built program, $PROGRAM."""
import contextlib
import os
import pathlib
import subprocess
import sys

DEMO = pathlib.Path(__file__).resolve().parent.parent / "demo"
PROGRAM, PORT = os.environ["PROGRAM"], os.environ["PORT"]


@contextlib.contextmanager
def devices(show, *options):
    command = [sys.executable, DEMO / "devices.py", show, "--port", PORT, *options]
    with subprocess.Popen(command, stdout=subprocess.PIPE, text=True) as server:
        try:
            assert server.stdout.readline() == "listening\n"
            yield
        finally:
            server.terminate()


def start(*arguments, rig="rig.json"):
    command = [PROGRAM, "--timeout", "20s", rig, *arguments]
    return subprocess.Popen(command, stdout=subprocess.PIPE, text=True)


def load(*arguments, rig="rig.json"):
    """Returns the exit code, and the first word of each output's state."""
    process = start(*arguments, "--fade", "50ms", rig=rig)
    lines = process.communicate()[0].splitlines()
    return process.returncode, [line.split()[1] for line in lines]
