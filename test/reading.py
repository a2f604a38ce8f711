#!/usr/bin/env python3
"""The wrapper leaves a reader's command as it would be without it, but holds the lock for it."""
import signal
from harness import *


@case
def arguments_streams_and_exit_code_pass_through():
    script = 'cat; printf "%s|" "$@"; echo oops >&2; exit 7'
    reader = start("read", "db", "-k", "report", "--", "sh", "-c", script, "sh", "", "-n", "a b", stdin=subprocess.PIPE)
    assert reader.communicate("in|") == ("in||-n|a b|", "oops\n")
    assert reader.returncode == 7
    assert not is_locked()


@case
def a_request_to_stop_reaches_the_command():
    reader = start("read", "db", "-k", "report", *staying("report"))
    await_begun("report")
    reader.terminate()
    finish(reader, 128 + signal.SIGTERM)


@case
def ctrl_c_ends_the_wrapper_as_it_ends_the_command():
    reader = start("read", "db", "-k", "report", *staying("report"), start_new_session=True,
                   preexec_fn=lambda: signal.signal(signal.SIGINT, signal.SIG_DFL))
    await_begun("report")
    os.killpg(reader.pid, signal.SIGINT)
    finish(reader, -signal.SIGINT)


@case
def a_supervisors_interrupt_reaches_the_command():
    reader = start("read", "db", "-k", "report", *staying("report"),
                   preexec_fn=lambda: signal.signal(signal.SIGINT, signal.SIG_DFL))
    await_begun("report")
    reader.send_signal(signal.SIGINT)
    finish(reader, -signal.SIGINT)


@case
def the_lock_and_the_record_outlast_a_killed_wrapper():
    reader = start("read", "db", "-k", "report", *staying("report"))
    await_begun("report")
    reader.kill()
    reader.wait()
    assert is_locked() and f"report (pid {reader.pid}," in run("status", "db")[0]
    let_go("report")
    until(lambda: not is_locked())
    run("maintain", "db", "--", "true")
    assert os.listdir("db/.polite/readers") == []


@case
def a_process_that_a_reader_leaves_running_is_still_that_reader():
    reader = start("read", "db", "-k", "report", "--", "sh", "-c", 'sh -c "$0" rest &', STAY)
    assert reader.wait() == 0
    assert is_locked() and f"report (pid {reader.pid}," in run("status", "db")[0]
    let_go("rest")
    until(lambda: not is_locked())
