"""Runs the built program, $PROGRAM, and reads its report, for the scripts."""
import os
import subprocess


def write_lines(name, lines):
    with open(name, "w", encoding="utf-8") as file:
        file.write("\n".join(lines))


def read_lines(name):
    with open(name, encoding="utf-8") as file:
        return file.read().splitlines()


def run(*args, exit_code):
    """Returns the report, after checking the exit code."""
    done = subprocess.run([os.environ["PROGRAM"], *args], stdout=subprocess.PIPE, encoding="utf-8")
    assert done.returncode == exit_code
    return done.stdout


def section(report, title):
    """Returns the lines under a heading, or no lines if the report doesn't have it."""
    parts = [part.splitlines() for part in report.split("\n\n") if part.startswith(title)]
    assert len(parts) <= 1
    return [line.strip() for part in parts for line in part[1:]]


def has_promised_total(second, first):
    """Says whether the second report has as many correct words as the first's repairs promised."""
    promised = first.splitlines()[-1].split(": ")[1].rstrip(".")
    return second.splitlines()[-1].startswith(promised)
