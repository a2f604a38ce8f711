#!/usr/bin/env python3
"""A killed attempt is charged for as long as its job keeps readers out, and no longer.

A simulated job doesn't hold the lock once its administrator is dead, so this needs real ones.
"""
import itertools
from harness import *


def now():
    return time.clock_gettime(time.CLOCK_BOOTTIME)


def join_queue():
    """Returns a reader, and times from before and after it began to wait."""
    size, before = queue_size(), now()
    reader = start("read", "db", "-k", "peek", "--", "true")
    until(lambda: queue_size() > size)
    return reader, before, now()


def look(code):
    return run("maintain", "db", "--patience", "0s", "--", "true", code=code)[1].count("was cut short")


def check_charge(early, late, is_found_early, is_tracked=False):
    run("init", "db", "--allowance", "1h", "--window", "1h")
    admin = start("maintain", "db", "--", "sh", "-c", "trap '' TERM; sh -c \"$0\" job; true", STAY)
    job = await_begun("job")
    if not is_tracked:  # The job then stays until it's let go, and not for just 2 s.
        kill_and_wait(tracker_of(job))

    queue = [join_queue() for _ in range(early)]
    last_locked = now()
    kill_and_wait(admin.pid)
    queue += [join_queue() for _ in range(late)]
    reports = look(75) + look(75) if is_found_early else 0
    assert reports == is_found_early
    if not is_tracked:
        time.sleep(0.3)
        last_locked = now()
        let_go("job")
    while (moment := now()) and is_running(job):
        last_locked = moment
        time.sleep(0.005)

    for reader, _, _ in queue:
        assert finish(reader) == ("", "")
    all_in = now()
    time.sleep(0.3)
    assert reports + look(0) + look(0) == 1
    admin.communicate(timeout=60)

    [(ended, cost)] = [(ended / 1e6, cost / 1e6) for name in os.listdir("db/.polite/charges")
                       for _, ended, cost in [map(int, name.split(","))] if cost > 0]
    assert last_locked <= ended <= all_in
    assert sum(last_locked - after for _, _, after in queue) <= cost <= sum(all_in - before for _, before, _ in queue)
    assert os.listdir("db/.polite/gate") == [] == os.listdir("db/.polite/queue")


@case
def a_killed_attempt_is_charged_while_its_job_ignores_term():
    check_charge(early=1, late=0, is_found_early=False, is_tracked=True)


@case
def a_killed_attempt_costs_what_was_waited_whenever_readers_come_and_it_is_found():
    for number, ((early, late), is_found_early) in enumerate(itertools.product([(1, 0), (0, 1), (2, 2)], [False, True])):
        os.makedirs(f"{number}/db")
        os.chdir(str(number))
        check_charge(early, late, is_found_early)
        os.chdir("..")


@case
def status_and_maintain_say_how_far_a_killed_attempt_has_got():
    run("init", "db", "--allowance", "2s", "--window", "1h")
    admin = start("maintain", "db", "--", "sh", "-c", "trap '' TERM; " + STAY, "job")
    await_begun("job")
    reader, _, _ = join_queue()
    time.sleep(0.2)
    kill_and_wait(admin.pid)

    # The job has 2 s to live.
    shown = run("status", "db")[0]
    assert "was cut short, and its queue counts as waiting until a reader gets in or maintain charges it" in shown, shown
    messages = run("maintain", "db", "--patience", "0s", "--", "true", code=75)[1]
    assert "was cut short, and will be charged once its command has ended" in messages, messages
    assert "waiting for another administrator's attempt" in messages, messages

    finish(reader)
    assert "was cut short, and ended when a reader got in" in run("status", "db")[0]
    messages = run("maintain", "db", "--patience", "0s", "--", "true", code=75)[1]
    assert "cut short" not in messages and "waiting for the spent allowance to come back" in messages, messages
    admin.communicate(timeout=60)
