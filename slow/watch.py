#!/usr/bin/env python3
# Tries the minute's watch on a real disk, with a real clock. Run it in an empty folder, with the built
# program in $PROGRAM. Each history yields where it waits, so that they all share one wait.
import os
import subprocess
import time


class Firm:
    def __init__(self, name):
        self.top = os.path.realpath(name)
        os.mkdir(self.top)
        self.shell("mkdir registry bridge road tunnel; echo plan > road/plan.dwg")
        self.shell("echo deck > bridge/deck.dwg; touch -d yesterday bridge/deck.dwg")
        self.shell("ln bridge/deck.dwg tunnel/deck.dwg")
        self.dibs("ann", "track bridge road tunnel")

    def shell(self, line):
        subprocess.run(["sh", "-ec", line], cwd=self.top, check=True)

    def dibs(self, user, line, code=0):
        environment = {"DIBS_REGISTRY": f"{self.top}/registry", "DIBS_USER": user}
        command = [os.environ["PROGRAM"], *line.split()]
        result = subprocess.run(command, cwd=self.top, env=environment, capture_output=True, text=True)
        assert result.returncode == code, (self.top, line, result)
        return result

    def caught_save(self, path, keeps_backup=True):
        self.shell(f"mv {path} {path[:-3]}bak" if keeps_backup else f"rm {path}")
        self.dibs("bob", "status")
        self.shell(f"date +%N > {path}")

    def expect_anns(self, path):
        assert "reserved by ann (#1)" in self.dibs("bob", f"reserve {path}", code=1).stderr

    def expect_split(self, ahead, stale):
        assert self.dibs("bob", "splits").stdout == f"ahead {self.top}/{ahead}\nstale {self.top}/{stale}\n"


def two_caught_saves(firm):
    firm.dibs("ann", "reserve road/plan.dwg")
    firm.caught_save("road/plan.dwg")
    yield
    firm.caught_save("road/plan.dwg")
    firm.expect_anns("road/plan.dwg")


def two_caught_saves_of_a_link(firm, keeps_backup):
    firm.dibs("ann", "ignore *.bak")
    firm.dibs("ann", "reserve bridge/deck.dwg")
    firm.caught_save("bridge/deck.dwg", keeps_backup)
    yield
    firm.caught_save("bridge/deck.dwg", keeps_backup)
    firm.expect_anns("bridge/deck.dwg")
    firm.expect_split("bridge/deck.dwg", "tunnel/deck.dwg")
    assert "stale, since" in firm.dibs("ann", "check tunnel/deck.dwg", code=1).stderr


def a_quiet_folder(firm):
    firm.dibs("ann", "reserve road/plan.dwg")
    firm.shell("mv road/plan.dwg road/plan2.dwg")
    firm.dibs("ann", "status")
    yield
    firm.dibs("ann", "status")
    firm.shell("echo unrelated > road/plan.dwg")
    assert "for bob (#2)" in firm.dibs("bob", "reserve road/plan.dwg").stdout


def an_ignored_side(firm):
    firm.shell("sed -i s/deck/wider/ bridge/deck.dwg")
    firm.dibs("ann", "status")
    firm.shell("mv tunnel/deck.dwg tunnel/old.dwg")
    firm.dibs("ann", "status")
    firm.dibs("ann", "ignore old*")
    assert firm.dibs("ann", "splits").stdout == "nothing is split\n"
    yield
    firm.dibs("ann", "status")
    firm.dibs("ann", "unignore old*")
    firm.dibs("ann", "reserve bridge/deck.dwg")
    firm.expect_anns("tunnel/old.dwg")
    firm.expect_split("bridge/deck.dwg", "tunnel/old.dwg")


histories = [
    two_caught_saves(Firm("plain")),
    two_caught_saves_of_a_link(Firm("backup"), keeps_backup=True),
    two_caught_saves_of_a_link(Firm("removal"), keeps_backup=False),
    a_quiet_folder(Firm("quiet")),
    an_ignored_side(Firm("ignored")),
]
for history in histories:
    next(history)

time.sleep(62)
for history in histories:
    assert next(history, "ended") == "ended"
