#!/usr/bin/env python3
"""A reader is its command and every process descended from it, until the last of them ends."""
import itertools
import random
import select
import shutil
import sys
from harness import *

# Stays until it's let go, and then makes the file that maintenance looks for.
CHILD = ["sh", "-c", STAY + "; touch done", "child"]
QUIET = dict(stdout=subprocess.DEVNULL, stderr=subprocess.DEVNULL)


def python(script):
    """Python closes a child's descriptors, so the child has no lock of its own."""
    return [sys.executable, "-c", f"from subprocess import *; import sys, time; child = {CHILD!r}; {script}"]


def reading(*folders):
    """Prepares the folders, and returns the words that nest a reader of each, up to its command."""
    for folder in folders:
        os.makedirs(folder, exist_ok=True)
        run("init", folder, "--allowance", "1h")
    return [word for folder in folders for word in [PROGRAM, "read", folder, "-k", "x", "--"]]


def polites_processes():
    """Those that were started in this test's own folder."""
    def is_ours(pid):
        try:
            return os.path.samefile(f"/proc/{pid}/exe", PROGRAM) and os.path.samefile(f"/proc/{pid}/cwd", ".")
        except OSError:
            return False
    return [int(pid) for pid in os.listdir("/proc") if pid.isdigit() and is_ours(pid)]


def check_maintenance_waits(*folders):
    admins = [start("maintain", folder, "--", "test", "-e", "done") for folder in folders]
    for folder, admin in zip(folders, admins):
        until(lambda: os.listdir(f"{folder}/.polite/gate") or admin.poll() is not None)
    time.sleep(0.1)  # This gives one that isn't kept out the time to show it.
    let_go("child")
    for admin in admins:
        finish(admin)


@case
def the_child_of_a_script_that_was_stopped_is_waited_for():
    reader = subprocess.Popen(reading("db") + python("run(child)"), **QUIET)
    await_begun("child")
    reader.terminate()
    assert reader.wait(30) == 128 + signal.SIGTERM
    check_maintenance_waits("db")


@case
def a_child_in_a_session_of_its_own_is_waited_for():
    reader = subprocess.Popen(reading("db") + python("Popen(child, start_new_session=True); sys.exit(3)"), **QUIET)
    assert reader.wait(30) == 3
    check_listed("db", await_begun("child"))
    check_maintenance_waits("db")
    assert "readers: none" in run("status", "db")[0]
    until(lambda: not polites_processes())


@case
def the_caller_does_not_wait_for_what_was_left_behind():
    script = python("print('hi'); Popen(child, stdin=DEVNULL, stdout=DEVNULL, stderr=DEVNULL)")
    line = 'x=$("$0" read db -k x -- "$@" 3>&1); echo "$x"'
    assert subprocess.run(["bash", "-c", line, PROGRAM, *script], capture_output=True, timeout=30).stdout == b"hi\n"
    assert " x (pid " in run("maintain", "db", "--patience", "0s", "--", "true", code=75)[1]
    let_go("child")
    until(lambda: not is_locked())


@case
def each_of_three_nested_wrappers_keeps_its_lock():
    reader = subprocess.Popen(["bash", "-c", 'exec "$@" 3>log', "bash", *reading("a", "b", "c"), *CHILD], **QUIET)
    innermost_wrapper = parent_of(keeper_of(await_begun("child")))
    os.kill(innermost_wrapper, signal.SIGKILL)
    assert reader.wait(30) == 128 + signal.SIGKILL
    check_maintenance_waits("a", "b", "c")


# Notes every signal that it gets, and stays until it's let go.
WITNESS = ["sh", "-c", "trap 'touch signalled' HUP INT QUIT TERM USR1 USR2 CONT; " + STAY, "child"]

# Leaves a witness behind with none of its descriptors, in one of these ways, and exits when it's let go.
WAYS = ["child", "session", "daemon", "relay", "thread"]
LEAVE = """
import ctypes, os, signal, subprocess, sys, threading
signal.signal(signal.SIGPIPE, signal.SIG_DFL)  # Python ignores it, and so would the scripts.
way, code, stay, *witness = sys.argv[1:]
if os.fork() == 0:
    os.closerange(0, 1000)
    for _ in range(3):
        os.open(os.devnull, os.O_RDWR)
    if way != "child":
        os.setsid()
    for _ in range({"daemon": 1, "relay": 50}.get(way, 0)):
        if os.fork():
            os._exit(0)
    if way == "thread":  # Such a process looks dead in /proc.
        threading.Thread(target=lambda: os._exit(subprocess.call(witness))).start()
        ctypes.CDLL(None).pthread_exit(None)
    os.execvp(witness[0], witness)
os.execvp("sh", ["sh", "-c", stay + "; exit " + code, "command"])
"""


def check_reader(way, ending, folders, numbers):
    """Whatever is left behind, and however the command ends, the caller is free and the folders aren't."""
    redirections = "".join(f" {number}>&1" for number in numbers)
    words = [*reading(*folders), sys.executable, "-c", LEAVE, way, "3", STAY, *WITNESS]
    reader = subprocess.Popen(["bash", "-c", 'exec "$@"' + redirections, "bash", *words], process_group=0,
                              stdin=subprocess.PIPE, stdout=subprocess.PIPE, stderr=subprocess.PIPE)
    command = await_begun("command")
    if ending == "exit":
        let_go("command")  # A relay may still be under way.
    child = await_begun("child")
    if ending == "kill the command":
        os.kill(command, signal.SIGKILL)
    elif ending == "stop the wrapper":
        reader.terminate()
    elif ending == "stop the group":
        os.killpg(reader.pid, signal.SIGTERM)
    elif ending == "kill the wrapper":
        reader.kill()
        let_go("command")

    code = {"exit": 3, "kill the command": 137, "kill the wrapper": -9}.get(ending, 143)
    assert reader.wait(30) == code
    for output in [reader.stdout, reader.stderr]:
        assert select.select([output], [], [], 30)[0] and (said := output.read()) == b"", said
    unread = select.poll()
    unread.register(reader.stdin, select.POLLERR)
    assert unread.poll(30_000)

    # These may come for the caller's whole job, as when its terminal is closed.
    for pid, each in itertools.product(polites_processes(), ["HUP", "INT", "QUIT", "TERM", "USR1", "ALRM", "TSTP"]):
        os.kill(pid, signal.Signals["SIG" + each])
    for folder in folders:
        check_listed(folder, child)
        assert is_locked(folder)

    let_go("child")
    until(lambda: not polites_processes() and not is_running(child))
    assert not os.path.exists("signalled")
    for folder in folders:
        shown = run("status", folder)[0]
        assert not is_locked(folder) and "readers: none" in shown, shown


@case
def a_reader_lasts_exactly_as_long_as_its_last_process():
    dice = random.Random(1)
    endings = ["exit", "kill the command", "stop the wrapper", "stop the group", "kill the wrapper"]
    for number, (way, ending) in enumerate(itertools.product(WAYS, endings)):
        if (way, ending) == ("child", "stop the group"):
            continue  # The witness is in that group, so the test itself would signal it.
        os.mkdir(str(number))
        os.chdir(str(number))
        folders = ["a", "b", "c", "d"][:dice.randint(1, 4)]
        numbers = dice.sample([3, 4, 5, 9, 63, 99, 100, 101, 102, 250], dice.randint(0, 4))
        print(way, ending, folders, numbers)
        check_reader(way, ending, folders, numbers)
        os.chdir("..")


@case
def a_wrapper_that_stands_in_for_its_keeper_signals_nothing_but_the_command():
    for way, is_over in itertools.product(WAYS, [False, True]):
        os.mkdir(f"{way}{is_over}")
        os.chdir(f"{way}{is_over}")
        reader = subprocess.Popen([*reading("db"), sys.executable, "-c", LEAVE, way, "0", STAY, *WITNESS], **QUIET)
        command, child = await_begun("command"), await_begun("child")
        kill_and_wait(keeper_of(command))
        if is_over:
            let_go("command")
        else:
            reader.terminate()
        until(lambda: not is_running(command))
        for _ in range(10):
            reader.terminate()
            time.sleep(0.01)
        check_listed("db", child)
        assert is_locked()
        let_go("child")
        assert reader.wait(30) == 128 + signal.SIGKILL and not is_locked()
        assert not os.path.exists("signalled"), (way, is_over)
        os.chdir("..")


@case
def a_wrapper_that_has_no_keeper_waits_itself():
    # It can't start a second copy of itself once its file may not be run.
    shutil.copy(PROGRAM, "polite")
    folder = os.open("db", os.O_RDONLY)
    fcntl.flock(folder, fcntl.LOCK_EX)
    script = python("Popen(child); open('/dev/fd/3', 'w').write('hi'); sys.exit(3)")
    reader = subprocess.Popen(["bash", "-c", 'exec ./polite read db -k x -- "$@" 3>&1', "bash", *script],
                              stdout=subprocess.PIPE, stderr=subprocess.PIPE, text=True)
    until(lambda: os.path.samefile(f"/proc/{reader.pid}/exe", "polite"))
    os.chmod("polite", 0o644)
    os.close(folder)
    child = await_begun("child")
    until(lambda: parent_of(child) == reader.pid)
    check_maintenance_waits("db")
    output, messages = finish(reader, 3)
    assert output == "hi" and "has no keeper" in messages


@case
def the_visit_is_the_commands_own_and_no_record_is_left():
    began = time.monotonic()
    assert subprocess.call(reading("db") + python("Popen(child)"), timeout=30, **QUIET) == 0
    took = time.monotonic() - began
    time.sleep(0.2)
    let_go("child")
    until(lambda: not polites_processes())
    [visit] = os.listdir("db/.polite/history")
    assert int(visit.split(",")[-1]) <= took * 1e6
    assert os.listdir("db/.polite/readers") == []
