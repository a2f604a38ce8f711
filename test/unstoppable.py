#!/usr/bin/env python3
"""Readers wait for a leftover that maintain can't signal, as under sudo."""
import ctypes
import errno
import struct
from harness import *

KILL_CALL = {"x86_64": 62, "aarch64": 129}[os.uname().machine]
PIDFD_SEND_SIGNAL_CALL = 424


def refuse_signals():
    """Has the kernel refuse to send signals for this process and its descendants, by a seccomp filter."""
    load, jump_if_equal, answer = 0x20, 0x15, 0x06
    allow, refuse = 0x7fff0000, 0x50000 | errno.EPERM
    steps = [(load, 0, 0, 0), (jump_if_equal, 2, 0, KILL_CALL), (jump_if_equal, 1, 0, PIDFD_SEND_SIGNAL_CALL),
             (answer, 0, 0, allow), (answer, 0, 0, refuse)]
    code = ctypes.create_string_buffer(b"".join(struct.pack("HBBI", *step) for step in steps))
    prctl, word = ctypes.CDLL(None).prctl, ctypes.c_ulong
    set_no_new_privileges, set_seccomp, filter_mode = 38, 22, 2
    assert prctl(set_no_new_privileges, word(1), word(0), word(0), word(0)) == 0
    assert prctl(set_seccomp, word(filter_mode), struct.pack("HP", len(steps), ctypes.addressof(code))) == 0


@case
def readers_wait_for_an_unstoppable_leftover_with_or_without_a_limit():
    runs = []
    for name, options, code in [("none", [], 7), ("far", ["--limit", "1h"], 7), ("near", ["--limit", "1s"], 124)]:
        os.mkdir(name)
        run("init", name)
        admin = start("maintain", name, *options, "--", "bash", "-c", CLOSE_LENT + 'setsid sh -c "$0" "$1" & exit 7',
                      STAY, name, preexec_fn=refuse_signals)
        leftover = await_begun(name)
        tracker = tracker_of(leftover)
        reader = start("read", name, "-k", "check", "--", "test", "-e", name + ".go")
        runs.append((name, admin, code, tracker, leftover, reader))

    for name, admin, code, tracker, leftover, reader in runs:
        until(lambda: not is_running(tracker))  # It has given up.
        time.sleep(0.3)
        was_kept_out = is_running(leftover) and is_locked(name) and reader.poll() is None
        let_go(name)
        assert was_kept_out, name
        finish(reader)
        messages = finish(admin, code)[1]
        assert ("stopped at its limit" if code == 124 else "they can't be stopped") in messages, messages


@case
def maintain_does_not_wait_for_a_daemon_that_is_no_part_of_the_command():
    # The shell leaves maintain a child, whose own child is orphaned during the job.
    script = '(until [ -e job.in ]; do sleep 0.01; done; sh -c "$STAY" daemon &) &'
    admin = start_after(script, "maintain", "db", *staying("job"), env=os.environ | {"STAY": STAY})
    daemon = await_begun("daemon")
    until(lambda: parent_of(daemon) == admin.pid)
    let_go("job")
    finish(admin)
    assert is_running(daemon) and not is_locked()
    let_go("daemon")
