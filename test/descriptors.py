#!/usr/bin/env python3
"""A command gets the descriptors that polite inherited, and the folder's lock besides."""
import random
import sys
from harness import *


def shell(script):
    """Runs a line of bash in which $0 is the program, and returns its output."""
    return subprocess.run(["bash", "-c", script, PROGRAM], capture_output=True, text=True, timeout=60).stdout


@case
def a_reader_of_two_folders_keeps_both_locks():
    os.mkdir("other")
    run("init", "other")
    inner = [PROGRAM, "read", "other", "-k", "report", "--", "sh", "-c", 'sh -c "$0" rest &', STAY]
    reader = start("read", "db", "-k", "report", "--", *inner)
    assert reader.wait() == 0
    assert is_locked()
    check_listed("db", await_begun("rest"))
    let_go("rest")
    until(lambda: not is_locked())


@case
def a_shells_redirections_reach_the_command():
    for wrapper in ['"$0" read db -k report', '"$0" maintain db']:
        assert shell(wrapper + " -- cat <(echo one) <(echo two)") == "one\ntwo\n"
        assert shell(wrapper + " -- sh -c 'echo three >&3' 3>&1") == "three\n"


# Opens the files that are named after their numbers, and becomes the program.
OPEN_AND_RUN = """
import os, sys
for number in map(int, sys.argv[1].split()):
    file = os.open(f"file{number}", os.O_WRONLY | os.O_CREAT)
    if file != number:
        os.dup2(file, number)
        os.close(file)
    os.set_inheritable(number, True)
os.execv(sys.argv[2], sys.argv[2:])
"""

# Prints what each of its descriptors is, if it's one of those files or holds a lock.
LIST_DESCRIPTORS = """
import os
for number in range(3, 300):
    try:
        name, details = os.readlink(f"/proc/self/fd/{number}"), open(f"/proc/self/fdinfo/{number}").read()
    except FileNotFoundError:
        continue
    print(number, os.path.relpath(name), "lock:" in details)
"""


def check_descriptors(numbers, wrappers):
    """Whatever was open, and whichever wrappers it's inside, a command has all of it and every lock."""
    words = [word for verb, folder in wrappers
             for word in [PROGRAM, verb, folder, *(["-k", "report"] if verb == "read" else []), "--"]]
    output = subprocess.run(
        [sys.executable, "-c", OPEN_AND_RUN, " ".join(map(str, numbers)), *words, sys.executable, "-c", LIST_DESCRIPTORS],
        stdin=subprocess.DEVNULL, capture_output=True, text=True, timeout=60, check=True).stdout
    found = [line.split() for line in output.splitlines()]
    files = {int(number): name for number, name, locked in found if locked == "False"}
    locks = {name for _, name, locked in found if locked == "True"}
    assert files == {number: f"file{number}" for number in numbers}, (numbers, wrappers, found)
    assert locks == {folder for _, folder in wrappers} | {
        f"{folder}/.polite/tickets" for verb, folder in wrappers if verb == "read"}, (numbers, wrappers, found)


@case
def nothing_that_was_inherited_is_lost():
    for folder in ["b", "c"]:
        os.mkdir(folder)
        run("init", folder)
    dice = random.Random(1)
    for _ in range(60):
        pool = dice.choice([range(3, 13), range(58, 66), range(96, 104), range(3, 260)])
        numbers = dice.sample(pool, dice.randint(0, 7))
        # A third wrapper needs room under the lowest descriptor (see NOTES.md).
        depth = dice.randint(1, 3 if min(numbers, default=100) >= 9 else 2)
        check_descriptors(numbers, [(dice.choice(["read", "maintain"]), folder) for folder in ["db", "b", "c"][:depth]])


@case
def a_script_that_redirects_its_low_numbers_still_has_the_lock():
    script = 'exec 4<&- 5<&- 6<&- 7<&- 8<&- 9<&-; sh -c "$0" rest &'
    subprocess.run(["bash", "-c", '"$@" 3</dev/stdin', "bash", PROGRAM, "read", "db", "-k", "report", "--", "sh", "-c", script, STAY],
                   input="", check=True, timeout=60)
    assert is_locked()
    let_go("rest")
    until(lambda: not is_locked())


@case
def a_command_is_lent_the_lock_even_if_that_costs_it_a_descriptor():
    locked = "cat /proc/$$/fdinfo/* 2>/dev/null | grep -c FLOCK"
    everything = "".join(f" {number}>&1" for number in range(3, 110))
    for redirections in [" 3>/dev/null 4<.", everything]:
        assert int(shell(f""""$0" read db -k report -- sh -c '{locked}'""" + redirections)) > 0
