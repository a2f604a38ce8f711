#!/usr/bin/env python3
"""Maintenance may end by putting a new folder, or new records, where the old ones were."""
from harness import *


def start_replacing(script):
    """Returns an administrator who runs the script once it's let go."""
    admin = start("maintain", "db", "--", "sh", "-c", STAY + "; " + script, "first", PROGRAM)
    await_begun("first")
    return admin


@case
def an_administrator_who_was_waiting_closes_the_new_folders_gate():
    first = start_replacing("cp -a db new; mv db old; mv new db")
    second = start("maintain", "db", *staying("second"))
    assert "another administrator" in second.stderr.readline()
    let_go("first")
    finish(first)
    await_begun("second")
    shown = run("status", "db")[0]
    let_go("second")
    finish(second)
    assert f"attempt: pid {second.pid}, for which" in shown, shown
