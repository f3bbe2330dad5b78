"""Runs and times the built program."""
import json
import os
import resource
import subprocess
import time
from dataclasses import dataclass
from pathlib import Path


@dataclass
class Run:
    returncode: int
    stdout: str
    stderr: str
    seconds: float
    cpu_seconds: float  # Scripts run side by side, so a tight limit has to be on this.

    def invoices(self):
        return [json.loads(line) for line in self.stdout.splitlines()]


def cpu_time_of_children():
    usage = resource.getrusage(resource.RUSAGE_CHILDREN)
    return usage.ru_utime + usage.ru_stime


def call(profile, sales, *options):
    started, cpu_before = time.monotonic(), cpu_time_of_children()
    Path("profile.json").write_text(json.dumps(profile))
    done = subprocess.run(
        [os.environ["PROGRAM"], "--profile", "profile.json", *options],
        input="".join(json.dumps(sale) + "\n" for sale in sales),
        capture_output=True,
        text=True,
    )
    seconds, cpu_seconds = time.monotonic() - started, cpu_time_of_children() - cpu_before
    return Run(done.returncode, done.stdout, done.stderr, seconds, cpu_seconds)
