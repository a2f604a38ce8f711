#!/usr/bin/env python3
"""A job's length is learned from real runs, and planned for against real readers."""
from harness import *

# The arguments for one attempt at the job.
PLANNED = ["--job", "compact", "--patience", "0s", "--", "touch", "ran"]


def learn(seconds):
    run("maintain", "db", "--job", "compact", "--", "sleep", str(seconds))


@case
def steady_lookups_hold_a_long_job_back_until_the_allowance_is_raised():
    learn(2)
    for _ in range(40):
        run("read", "db", "-k", "lookup", "--", "true")
    _, messages = run("maintain", "db", *PLANNED, code=75)
    assert "the job takes about" in messages and "closing the gate" not in messages, messages
    run("init", "db", "--allowance", "24h")
    run("maintain", "db", *PLANNED)


def check_gate(queued, code):
    """The allowance has room for ten readers to wait for the job, but not for twenty."""
    open("db/.polite/charges/compact,1,1,30000000", "w").close()  # This is a run of 30 s.
    report, admin = close_gate_behind_report("10m", *PLANNED)
    readers = [start("read", "db", "-k", "peek", "--", "true") for _ in range(queued)]
    until(lambda: admin.poll() is not None if code else queue_size() == queued)
    let_go("report")
    _, messages = finish(admin, code)
    for reader in readers + [report]:
        finish(reader)
    assert os.path.exists("ran") == (code == 0)
    return messages


@case
def a_queue_with_room_waits_for_the_job():
    assert "10 readers waited" in check_gate(10, 0)


@case
def a_queue_without_room_for_the_job_is_let_in():
    messages = check_gate(20, 75)
    assert "because the job wouldn't fit, and 20 readers" in messages and "spoiled by report" in messages, messages
