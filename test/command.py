"""Runs the built program, $PROGRAM, for the scripts in this folder."""
import os
import subprocess
import tempfile
from pathlib import Path


def run(tables, *options, timeout=None):
    """Writes each file's lines in a new folder, and returns what the program prints for it."""
    with tempfile.TemporaryDirectory(dir=".") as folder:
        for file, lines in tables.items():
            Path(folder, file).write_text("\n".join(lines) + "\n")
        command = [os.environ["PROGRAM"], folder, *options]
        return subprocess.check_output(command, text=True, timeout=timeout)
