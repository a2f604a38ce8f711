#!/usr/bin/env python3
"""A reader is its command and every process descended from it, until the last of them ends."""
import sys
from harness import *

# Stays until it's let go, and then makes the file that maintenance looks for.
CHILD = ["sh", "-c", STAY + "; touch done", "child"]
QUIET = dict(stdout=subprocess.DEVNULL, stderr=subprocess.DEVNULL)


def python(script):
    """Python closes a child's descriptors, so the child has no lock of its own."""
    return [sys.executable, "-c", f"from subprocess import *; import sys, time; child = {CHILD!r}; {script}"]


def reading(*folders):
    """Prepares the folders, and returns the words that nest a reader of each, up to its command."""
    for folder in folders:
        os.makedirs(folder, exist_ok=True)
        run("init", folder, "--allowance", "1h")
    return [word for folder in folders for word in [PROGRAM, "read", folder, "-k", "x", "--"]]


def polites_processes():
    """Those that were started in this test's own folder."""
    def is_ours(pid):
        try:
            return os.path.samefile(f"/proc/{pid}/exe", PROGRAM) and os.path.samefile(f"/proc/{pid}/cwd", ".")
        except OSError:
            return False
    return [int(pid) for pid in os.listdir("/proc") if pid.isdigit() and is_ours(pid)]


def check_maintenance_waits(*folders):
    admins = [start("maintain", folder, "--", "test", "-e", "done") for folder in folders]
    for folder, admin in zip(folders, admins):
        until(lambda: os.listdir(f"{folder}/.polite/gate") or admin.poll() is not None)
    time.sleep(0.1)  # This gives one that isn't kept out the time to show it.
    let_go("child")
    for admin in admins:
        finish(admin)


@case
def the_child_of_a_script_that_was_stopped_is_waited_for():
    reader = subprocess.Popen(reading("db") + python("run(child)"), **QUIET)
    await_begun("child")
    reader.terminate()
    assert reader.wait(30) == 128 + signal.SIGTERM
    check_maintenance_waits("db")


@case
def so_is_one_in_a_session_of_its_own():
    reader = subprocess.Popen(reading("db") + python("Popen(child, start_new_session=True); sys.exit(3)"), **QUIET)
    assert reader.wait(30) == 3
    check_listed("db", await_begun("child"))
    check_maintenance_waits("db")
    assert "readers: none" in run("status", "db")[0]
    until(lambda: not polites_processes())


@case
def the_caller_does_not_wait_for_what_was_left_behind():
    script = python("print('hi'); Popen(child, stdin=DEVNULL, stdout=DEVNULL, stderr=DEVNULL)")
    line = 'x=$("$0" read db -k x -- "$@" 3>&1); echo "$x"'
    assert subprocess.run(["bash", "-c", line, PROGRAM, *script], capture_output=True, timeout=30).stdout == b"hi\n"
    assert " x (pid " in run("maintain", "db", "--patience", "0s", "--", "true", code=75)[1]
    let_go("child")
    until(lambda: not is_locked())


@case
def each_of_three_nested_wrappers_keeps_its_lock():
    reader = subprocess.Popen(["bash", "-c", 'exec "$@" 3>log', "bash", *reading("a", "b", "c"), *CHILD], **QUIET)
    innermost = parent_of(parent_of(await_begun("child")))
    os.kill(innermost, signal.SIGKILL)
    assert reader.wait(30) == 128 + signal.SIGKILL
    check_maintenance_waits("a", "b", "c")
