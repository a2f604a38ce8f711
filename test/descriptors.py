#!/usr/bin/env python3
"""A command gets the descriptors that polite inherited, and the folder's lock besides."""
from harness import *


def shell(script):
    """Runs a line of bash in which $0 is the program, and returns its output."""
    return subprocess.run(["bash", "-c", script, PROGRAM], capture_output=True, text=True, timeout=60).stdout


@case
def a_reader_of_two_folders_keeps_both_locks():
    os.mkdir("other")
    run("init", "other")
    inner = [PROGRAM, "read", "other", "-k", "report", "--", "sh", "-c", 'sh -c "$0" rest &', STAY]
    reader = start("read", "db", "-k", "report", "--", *inner)
    assert reader.wait() == 0
    assert is_locked() and f"report (pid {reader.pid}," in run("status", "db")[0]
    let_go("rest")
    until(lambda: not is_locked())


@case
def a_shells_redirections_reach_the_command():
    for wrapper in ['"$0" read db -k report', '"$0" maintain db']:
        assert shell(wrapper + " -- cat <(echo one) <(echo two)") == "one\ntwo\n"
        assert shell(wrapper + " -- sh -c 'echo three >&3' 3>&1") == "three\n"
