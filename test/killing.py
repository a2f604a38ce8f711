#!/usr/bin/env python3
"""Whichever one of polite's processes is killed, the lock lasts just as long as the command does."""
import itertools
from harness import *


def check_lock(wrapper, victim, opening, begin):
    # A reader is its command, but maintenance is a whole tree, so there the work is done by a child.
    script = opening + ('exec sh -c "$0" job' if wrapper[0] == "read" else 'sh -c "$0" job; true')
    process = begin(*wrapper, "--", "bash", "-c", script, STAY)
    job = await_begun("job")
    parent = keeper_of(job) if wrapper[0] == "read" else tracker_of(job)

    # The wrapper's helper is its own child. That's the command's parent too, unless maintain has a deputy.
    helper = parent if parent_of(parent) == process.pid else parent_of(parent)
    os.kill({"wrapper": process.pid, "helper": helper, "parent": parent}[victim], signal.SIGKILL)
    for _ in range(20):
        assert is_locked() or not is_running(job), (wrapper, victim, opening, begin)
        time.sleep(0.01)
    let_go("job")
    until(lambda: not is_locked())
    finish(process, -signal.SIGKILL if victim == "wrapper" else 128 + signal.SIGKILL)
    forget("job")


@case
def the_lock_and_the_command_end_together():
    wrappers = [["read", "db", "-k", "report"], ["maintain", "db"]]
    for choice in itertools.product(wrappers, ["wrapper", "helper", "parent"], ["", CLOSE_LENT], [start, start_with_filter]):
        check_lock(*choice)


@case
def the_lock_lasts_if_the_tracker_is_killed_before_it_says_that_the_command_has_begun():
    # On one busy processor, the command often gets to freeze its tracker first.
    with one_busy_processor():
        for _ in range(10):
            check_lock(["maintain", "db"], "helper", "kill -STOP $PPID; " + CLOSE_LENT, start)


@case
def a_request_to_stop_reaches_a_command_that_its_keeper_had_no_time_to_name():
    # On one processor, the command often gets to kill its keeper first.
    with one_processor():
        for _ in range(20):
            reader = start("read", "db", "-k", "report", "--", "sh", "-c", "kill -KILL $PPID; " + STAY, "job")
            job = await_begun("job")
            until(lambda: parent_of(job) == reader.pid)
            until(lambda: reader.terminate() or not is_running(job))
            reader.communicate(timeout=60)
            os.remove("job.in")


@case
def a_command_that_cannot_start_is_not_taken_for_one_that_was_killed():
    # A script with no #! line passes the first check, and fails once the lock is won.
    with open("script", "w") as script:
        script.write("true\n")
    os.chmod("script", 0o755)
    with one_processor():
        for _ in range(50):
            assert "can't run ./script" in run("maintain", "db", "--", "./script", code=126)[1]
