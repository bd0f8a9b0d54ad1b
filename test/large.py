#!/usr/bin/env python3
# Runs each command on 30,000 drawings, of which 1,000 are reserved. They all have the same name and
# size, which is the worst case for telling them apart.
import os
import shutil
import subprocess

DRAWINGS, RESERVED = 30_000, 1_000


def dibs(user, *arguments, code=0):
    environment = {"DIBS_REGISTRY": os.path.abspath("registry"), "DIBS_USER": user}
    command = [os.environ["PROGRAM"], *arguments]
    result = subprocess.run(command, env=environment, capture_output=True, text=True, timeout=50)
    assert result.returncode == code, (arguments[:2], result.returncode, result.stderr[:500])
    return result


def processor_seconds(user, *arguments):
    before = os.times().children_user
    dibs(user, *arguments)
    return os.times().children_user - before


def save(path, text):
    with open(path + ".tmp", "w") as file:
        file.write(text.ljust(40))
    os.rename(path + ".tmp", path)


os.mkdir("registry")
for number in range(DRAWINGS):
    os.makedirs(f"projects/old/{number}")
    save(f"projects/old/{number}/plan.dwg", f"drawing {number}")

dibs("ann", "track", "projects")
dibs("ann", "reserve", *[f"projects/old/{number}/plan.dwg" for number in range(RESERVED)])

# Every path changes, and then every reserved identity does too.
os.rename("projects/old", "projects/new")
moved = [f"projects/new/{number}/plan.dwg" for number in range(RESERVED)]
for path in moved:
    save(path, path)

assert dibs("bob", "reserve", *moved, code=1).stderr.count("reserved by ann") == RESERVED
dibs("bob", "check", f"projects/new/{RESERVED}/plan.dwg")
status = dibs("bob", "status")
assert status.stdout.count("(saved by replacement)") == RESERVED and status.stderr == ""

# One reserved drawing vanishes just as 1,999 others with its name are saved. Only those that nobody
# has reserved are suspected.
os.remove(moved[0])
for number in range(1, 2 * RESERVED):
    save(f"projects/new/{number}/plan.dwg", f"revision of {number}")

assert dibs("bob", "status").stdout.count("(appeared when a name vanished)") == RESERVED
dibs("bob", "check", f"projects/new/{2 * RESERVED}/plan.dwg")
save(moved[0], "put back")
dibs("ann", "decide", moved[0])
dibs("ann", "release", *moved)
assert dibs("bob", "status").stdout == "nothing is reserved\n"

# However much a reservation has to protect, a run costs about what reading the folders does.
limit = 1 + 10 * processor_seconds("bob", "status")


def expect_quick_runs(state):
    dibs("bob", "status")
    seconds = processor_seconds("bob", "status")
    assert seconds < limit, f"{state}: {seconds:.1f} s"


# The projects are moved as mv does between disks. Many of the drawings have the same time.
dibs("ann", "reserve", *moved[:50])
dibs("bob", "reserve", *moved[50:100])
subprocess.run(["cp", "-a", "projects/new", "projects/far"], check=True)
shutil.rmtree("projects/new")
status = dibs("bob", "status")
assert status.stdout.count("(moved from ") == 100 and status.stderr == ""
expect_quick_runs("after a move")
moved = [path.replace("/new/", "/far/") for path in moved]
dibs("ann", "release", *moved[:50])
dibs("bob", "release", *moved[50:100])

# A drawing has thousands of names.
os.mkdir("wip")
save("wip/title.dwg", "title block")
for number in range(10_000):
    os.link("wip/title.dwg", f"wip/title{number}.dwg")

dibs("ann", "untrack", "projects")
dibs("ann", "track", "wip")
dibs("ann", "reserve", "wip/title.dwg")
expect_quick_runs("many links")

# Two people's drawings vanish just as all those with their name come into sight.
for user in ["ann", "bob"]:
    os.mkdir(f"wip/{user}")
    save(f"wip/{user}/plan.dwg", user)
    dibs(user, "reserve", f"wip/{user}/plan.dwg")

for user in ["ann", "bob"]:
    os.remove(f"wip/{user}/plan.dwg")

assert dibs("ann", "track", "projects").stderr.count("fits both") == DRAWINGS
expect_quick_runs("many candidates")
