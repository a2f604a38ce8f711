#!/usr/bin/env python3
"""The gate and the lock with real processes: killed, frozen, and many at once."""
import random
import signal
from harness import *

# The arguments for one attempt at a job that stays.
ONE_TRY = ["--patience", "0s", *staying("job")]


def peek():
    return start("read", "db", "-k", "peek", "--", "true")


@case
def a_killed_administrator_leaves_the_gate_open():
    report, admin = close_gate_behind_report("1h", *ONE_TRY)
    queued = peek()
    until(lambda: queue_size() == 1)
    assert queued.poll() is None
    admin.kill()
    finish(queued)
    finish(peek())
    let_go("report")
    finish(report)
    assert "was cut short" in run("maintain", "db", "--", "true")[1]


@case
def an_interrupted_attempt_is_reported_and_charged():
    for stop in [signal.SIGINT, signal.SIGTERM]:
        report, admin = close_gate_behind_report("1h", *ONE_TRY)
        queued = peek()
        until(lambda: queue_size() == 1)
        admin.send_signal(stop)
        _, messages = finish(admin, -stop)
        assert f"abandoned because of {stop.name}, and 1 reader waited" in messages
        assert f"spoiled by report (pid {report.pid}," in messages
        finish(queued)
        let_go("report")
        finish(report)
        assert not has_begun("job") and os.listdir("db/.polite/gate") == []
        assert "was cut short" not in run("maintain", "db", "--", "true")[1]
        forget("report")


@case
def a_frozen_administrator_holds_nobody_past_the_allowance():
    report, admin = close_gate_behind_report("5s", *ONE_TRY)
    admin.send_signal(signal.SIGSTOP)
    try:
        for queued in [peek() for _ in range(20)]:
            finish(queued)
    finally:
        admin.send_signal(signal.SIGCONT)
    _, messages = finish(admin, 75)
    assert "its allowance is spent" in messages and f"spoiled by report (pid {report.pid}," in messages
    let_go("report")
    finish(report)


@case
def a_long_queue_gets_in_after_maintenance():
    report, admin = close_gate_behind_report("1h", *ONE_TRY)
    quiet = dict(stdout=subprocess.DEVNULL, stderr=None)
    queue = [start("read", "db", "-k", "peek", "--", "test", "-e", "job.go", **quiet) for _ in range(200)]
    until(lambda: queue_size() == 200)
    let_go("report")
    await_begun("job")
    let_go("job")
    assert "200 readers waited" in finish(admin)[1]
    for process in queue + [report]:
        finish(process)
    assert queue_size() == 0


@case
def a_wrapper_that_is_killed_as_it_starts_leaves_no_reader_unprotected():
    # Each command checks that the folder is still locked once its wrapper is gone.
    check = CLOSE_LENT + "read; flock --nonblock db echo unprotected; echo ran"
    for step in range(1000):
        reader = start("read", "db", "-k", "lookup", "--", "bash", "-c", check, stdin=subprocess.PIPE)
        time.sleep(0.0002 * step)
        reader.kill()
        reader.wait()
        output, _ = reader.communicate("\n", timeout=60)
        assert output in ["", "ran\n"], output
        until(lambda: not is_locked())
        if output and step >= 60:
            return
    assert False, "no command ever started"


@case
def nobody_overlaps_maintenance_while_wrappers_are_killed():
    run("init", "db", "--allowance", "1m", "--window", "100ms")
    read = "echo +r >> log; sleep 0.03; echo -r >> log"
    work = "trap '' TERM; echo +m >> log; sleep 0.03; echo -m >> log"
    dice = random.Random(1)
    running, killed = [], set()
    for step in range(150):
        opening = dice.choice(["", CLOSE_LENT])
        if step % 10 == 0:
            running.append(start("maintain", "db", "--", "bash", "-c", opening + work))
        running.append(start("read", "db", "-k", "lookup", "--", "bash", "-c", opening + read))
        time.sleep(0.015)
        if dice.random() < 0.2:
            victim = dice.choice(running[-3:])
            victim.kill()
            killed.add(victim)
    for process in running:
        process.communicate(timeout=60)
        assert process.returncode == 0 or process in killed

    inside = {"r": 0, "m": 0}
    events = open("log").read().split()
    for sign, who in events:
        inside[who] += 1 if sign == "+" else -1
        assert inside["m"] == 0 or inside == {"r": 0, "m": 1}, events
    assert inside == {"r": 0, "m": 0} and "+m" in events  # So no reader was cut short either.
