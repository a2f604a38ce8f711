#!/usr/bin/env python3
"""The wrapper leaves a reader's command as it would be without it, but holds the lock for it."""
import signal
from harness import *


@case
def arguments_streams_and_exit_code_pass_through():
    script = 'cat; printf "%s|" "$@"; echo oops >&2; exit 7'
    reader = start("read", "db", "--", "sh", "-c", script, "sh", "", "-n", "a b", stdin=subprocess.PIPE)
    assert reader.communicate("in|") == ("in||-n|a b|", "oops\n")
    assert reader.returncode == 7
    assert not is_locked()


@case
def a_request_to_stop_reaches_the_command():
    reader = start("read", "db", *staying("report"))
    await_begun("report")
    reader.terminate()
    finish(reader, 128 + signal.SIGTERM)


@case
def ctrl_c_ends_the_wrapper_as_it_ends_the_command():
    reader = start("read", "db", *staying("report"), start_new_session=True,
                   preexec_fn=lambda: signal.signal(signal.SIGINT, signal.SIG_DFL))
    await_begun("report")
    os.killpg(reader.pid, signal.SIGINT)
    finish(reader, -signal.SIGINT)


@case
def the_lock_outlasts_a_killed_wrapper():
    reader = start("read", "db", *staying("report"))
    await_begun("report")
    reader.kill()
    reader.wait()
    assert is_locked()
    let_go("report")
    until(lambda: not is_locked())
