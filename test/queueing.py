#!/usr/bin/env python3
"""Hundreds of queued readers leave the machine to the job, however large the allowance is."""
from harness import *

# How late a busy machine may be.
SLACK = 1.5


def start_queue(count):
    size = queue_size()
    queue = [start("read", "db", "-k", "page", "--", "true", stdout=None, stderr=None) for _ in range(count)]
    until(lambda: queue_size() >= size + count)
    return queue


def cores_used(queue, seconds):
    def used():
        return sum(int(open(f"/proc/{reader.pid}/schedstat").read().split()[0]) for reader in queue) / 1e9

    began, before = time.monotonic(), used()
    time.sleep(seconds)
    return (used() - before) / (time.monotonic() - began)


def check_patience():
    began = time.monotonic()
    run("read", "db", "-k", "page", "--patience", "200ms", "--", "true", code=75)
    assert 0.2 <= time.monotonic() - began <= 0.2 + SLACK


def burden_behind_job(allowance):
    run("init", "db", "--allowance", allowance, "--window", "1ms")
    compute = "import time\nwhile time.process_time() < 2: pass"
    admin = start("maintain", "db", "--limit", "40s", "--", "sh", "-c", STAY + '; python3 -c "$1"', allowance, compute)
    await_begun(allowance)
    queue = start_queue(300)
    burden = cores_used(queue, 2)
    check_patience()
    let_go(allowance)
    for process in [admin] + queue:
        finish(process)
    return burden


def burden_at_gate():
    report, admin = close_gate_behind_report("24h", "--", "true")
    queue = start_queue(300)
    burden = cores_used(queue, 4)
    check_patience()
    let_go("report")
    for process in [admin, report] + queue:
        finish(process)
    return burden


@case
def a_queue_is_little_work_under_a_large_allowance_behind_a_job_or_at_the_gate():
    small, *large = burden_behind_job("2s"), burden_behind_job("24h"), burden_at_gate()
    print(small, large)
    assert max(large) <= 2 * small
