#!/usr/bin/env python3
# Splits 5,000 of 100,000 drawings that each have two hard links. They all have the same size and
# time, and a thousand have each name, which makes them hard to tell apart.
import os
import shutil
import subprocess

DRAWINGS, SAVED = 100_000, 5_000
TOP = os.path.realpath("projects")


def dibs(user, *arguments, code=0):
    environment = {"DIBS_REGISTRY": os.path.abspath("registry"), "DIBS_USER": user}
    command = [os.environ["PROGRAM"], *arguments]
    result = subprocess.run(command, env=environment, capture_output=True, text=True, timeout=50)
    assert result.returncode == code, (arguments[:2], result.returncode, result.stderr[:500])
    return result


def path(project, number):
    return f"{TOP}/{project}/{number // 100:03}/{number % 100:02}.dwg"


def save(path, text):
    with open(path + ".tmp", "w") as file:
        file.write(text.ljust(40))
    os.rename(path + ".tmp", path)


def seconds_to_check():
    before = os.times().children_user
    assert dibs("bob", "check", path("bridge", DRAWINGS - 1)).stderr == ""
    return os.times().children_user - before


def expect_splits(stale_project):
    expected = [
        f"ahead {path('bridge', number)}\nstale {path(stale_project, number)}\n"
        for number in range(SAVED)
    ]
    assert dibs("bob", "splits").stdout == "\n".join(expected)


os.mkdir("registry")
for number in range(DRAWINGS):
    bridge, tunnel = path("bridge", number), path("tunnel", number)
    if number % 100 == 0:
        os.makedirs(os.path.dirname(bridge))
        os.makedirs(os.path.dirname(tunnel))
    with open(bridge, "w") as file:
        file.write(f"drawing {number}".ljust(40))
    os.utime(bridge, (0, 0))
    os.link(bridge, tunnel)

dibs("ann", "track", TOP)
limit = 0.5 + 1.5 * seconds_to_check()
for number in range(SAVED):
    save(path("bridge", number), f"revision of {number}")

expect_splits("tunnel")
seconds = seconds_to_check()
assert seconds < limit, f"{seconds:.1f} s"
assert dibs("bob", "status").stderr.count("a save has split") == SAVED

# The stale sides are moved as mv does between disks, along with as many that weren't saved.
os.mkdir(f"{TOP}/vault")
for number in range(0, 2 * SAVED, 100):
    folder = os.path.dirname(path("tunnel", number))
    shutil.copytree(folder, os.path.dirname(path("vault", number)))
    shutil.rmtree(folder)

expect_splits("vault")
stale = [path("vault", number) for number in range(1000)]
assert dibs("bob", "reserve", *stale, code=1).stderr.count("stale, since") == len(stale)
