#!/usr/bin/env python3
"""A reader with patience gives up on time, whatever is keeping it out."""
from harness import *

# How late a busy machine may be. Whatever keeps the reader out stays for much longer.
SLACK = 1.5


def check_gives_up(seconds, folder="db"):
    began = time.monotonic()
    _, messages = run("read", folder, "-k", "page", "--patience", f"{seconds}s", "--", "touch", "ran", code=75)
    assert seconds <= time.monotonic() - began <= seconds + SLACK
    assert messages.endswith("polite: gave up waiting\n") and not os.path.exists("ran"), messages


def check_gets_in(folder="db"):
    run("read", folder, "-k", "page", "--patience", "0s", "--", "sh", "-c", "sleep 0.2; exit 7", code=7)


@case
def a_reader_gives_up_behind_another_programs_lock_with_or_without_records():
    os.mkdir("new")
    for folder in ["db", "new"]:
        holder = subprocess.Popen(["flock", folder, *staying(folder)[1:]])
        await_begun(folder)
        check_gives_up(0, folder)
        check_gives_up(0.3, folder)
        patient = start("read", folder, "-k", "page", "--patience", "1m", "--", "test", "-e", folder + ".go")
        time.sleep(0.2)
        let_go(folder)
        finish(patient)
        finish(holder)
        check_gets_in(folder)
    assert "gave up" not in run("maintain", "db", "--", "true")[1]


@case
def a_reader_gives_up_behind_a_job_whose_administrator_is_frozen():
    admin = start("maintain", "db", *staying("job"))
    await_begun("job")
    admin.send_signal(signal.SIGSTOP)
    try:
        check_gives_up(0.3)
    finally:
        admin.send_signal(signal.SIGCONT)
    let_go("job")
    assert "attempt 1: 1 reader gave up\n" in finish(admin)[1]
    assert "page" not in run("status", "db")[0] and os.listdir("db/.polite/queue") == []


@case
def a_reader_gives_up_behind_a_job_whose_administrator_is_dead():
    run("init", "db", "--allowance", "1h")
    admin = start("maintain", "db", "--", "sh", "-c", 'sh -c "$0" job; true', STAY)
    kill_and_wait(tracker_of(await_begun("job")))  # Without its tracker, the job stays.
    check_gives_up(0.1)
    kill_and_wait(admin.pid)
    check_gives_up(0.3)

    # Nobody is queued behind the job any more, so the attempt can be charged.
    _, messages = run("maintain", "db", "--patience", "0s", "--", "true", code=75)
    assert "is now charged" in messages and f"the attempt by pid {admin.pid}: 2 readers gave up" in messages, messages
    let_go("job")
    admin.communicate(timeout=60)


@case
def a_crowd_at_the_gate_is_counted_exactly():
    report, admin = close_gate_behind_report("1h", "--", "true")
    patient = start("read", "db", "-k", "peek", "--", "true")
    until(lambda: os.listdir("db/.polite/queue"))
    crowd = [start("read", "db", "-k", "page", "--patience", f"{number % 5 * 50}ms", "--", "touch", "ran")
             for number in range(100)]
    for reader in crowd:
        assert finish(reader, 75) == ("", "polite: gave up waiting\n")
    let_go("report")
    _, messages = finish(admin)
    assert "101 readers waited" in messages and "attempt 1: 100 readers gave up" in messages, messages
    finish(patient)
    finish(report)
    assert not os.path.exists("ran")


@case
def maintenance_that_reads_its_own_folder_is_refused_whatever_its_patience():
    for patience in ["0s", "1m"]:
        inner = [PROGRAM, "read", "db", "-k", "check", "--patience", patience, "--", "true"]
        _, messages = run("maintain", "db", "--", *inner, code=125)
        assert "would wait for itself" in messages and "gave up" not in messages, messages


@case
def a_reader_gives_up_on_time_behind_a_job_that_thousands_have_given_up_on():
    admin = start("maintain", "db", *staying("job"))
    await_begun("job")
    attempt = os.listdir("db/.polite/gate")[0].split(",")[0]
    for nonce in range(20_000):
        for name in [f"{attempt},{nonce},1000", f"{attempt},{nonce},1000,1001"]:
            open("db/.polite/queue/" + name, "w").close()
    check_gives_up(0.2)
    let_go("job")
    assert "attempt 1: 20,001 readers gave up" in finish(admin)[1]
    assert os.listdir("db/.polite/queue") == []
