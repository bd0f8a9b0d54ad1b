#!/usr/bin/env python3
# Ignores the .bak copies of 100,000 drawings, along with nineteen patterns that match nothing.
import os
import subprocess

DRAWINGS = 100_000
TOP = os.path.realpath("projects")


def dibs(*arguments, code=0):
    environment = {"DIBS_REGISTRY": os.path.abspath("registry"), "DIBS_USER": "ann"}
    command = [os.environ["PROGRAM"], *arguments]
    result = subprocess.run(command, env=environment, capture_output=True, text=True, timeout=50)
    assert result.returncode == code, (arguments[:2], result.returncode, result.stderr[:500])
    return result.stdout + result.stderr


def path(number, ending):
    return f"{TOP}/{number // 100:03}/drawing-{number}.{ending}"


def seconds_to_check():
    before = os.times().children_user
    assert dibs("check", path(0, "dwg")) == f"{path(0, 'dwg')} is free\n"
    return os.times().children_user - before


os.mkdir("registry")
for number in range(DRAWINGS):
    if number % 100 == 0:
        os.makedirs(os.path.dirname(path(number, "dwg")))
    for ending in ["dwg", "bak"]:
        with open(path(number, ending), "w") as file:
            file.write(f"drawing {number}")

dibs("track", TOP)
limit = 0.3 + 1.25 * seconds_to_check()
idle = [["*.x{}", "*.????.r{}", "*z{}*"][number % 3].format(number) for number in range(19)]
dibs("ignore", *idle, "*.bak")
seconds = min(seconds_to_check() for _ in range(2))
assert seconds < limit, f"{seconds:.1f} s"
assert dibs("check", path(0, "bak"), code=2) == f"dibs: {path(0, 'bak')}: ignored\n"
