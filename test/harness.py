"""Helpers for the scripts, which run the built program against the real kernel.

Where they can, the scripts wait for things to happen, and give up after 30 or 60 s. They also sleep, to make
readers wait or to show that something doesn't happen, and some check how long a thing took. Those allow for
a busy machine, but a very slow one can fail them.
"""
import contextlib
import fcntl
import os
import pty
import re
import select
import signal
import subprocess
import time

PROGRAM = os.environ["PROGRAM"]

# Says that it has begun, and then stays until it's told to go. It gives up after a minute, so that
# a failed test leaves nothing running.
STAY = 'echo $$ > "$0.new"; mv "$0.new" "$0.in"; for i in $(seq 3000); do [ -e "$0.go" ] && break; sleep 0.02; done'


# Goes before a bash script, to have it begin as ssh and sudo do.
CLOSE_LENT = "exec 100<&- 101<&-; "


def start(*words, **options):
    pipes = dict(stdin=subprocess.DEVNULL, stdout=subprocess.PIPE, stderr=subprocess.PIPE, text=True)
    return subprocess.Popen([PROGRAM, *words], **(pipes | options))


def start_after(script, *words, last_line='exec "$0" "$@"', shell="sh", **options):
    """Has a shell run the script and then become the program, which is left the script's children.

    The script gets the program as $0. Messages go to the file "log", since those children would keep a pipe open.
    """
    with open("log", "w") as log:
        quiet = dict(stdin=subprocess.DEVNULL, stdout=subprocess.DEVNULL, stderr=log)
        return subprocess.Popen([shell, "-c", f"{script}\n{last_line}", PROGRAM, *words], **(quiet | options))


def start_with_filter(*words):
    """Leaves the program a child as `> >(gzip)` does. That makes the file "filtered" at the end of its input."""
    return start_after("", *words, last_line='exec "$0" "$@" > >(cat; touch filtered)', shell="bash",
                       stderr=subprocess.PIPE, text=True)


def heed_hangups():
    """A preexec_fn, in case the scripts themselves are run under nohup."""
    signal.signal(signal.SIGHUP, signal.SIG_DFL)


def start_at_terminal(*words):
    keyboard, terminal = pty.openpty()
    name = os.ttyname(terminal)

    def take_terminal():
        os.close(os.open(name, os.O_RDWR))
        signal.signal(signal.SIGINT, signal.SIG_DFL)

    return keyboard, start(*words, stdin=terminal, start_new_session=True, preexec_fn=take_terminal)


def stalled_pipe(room):
    """Returns the ends of a pipe that takes just this many more bytes, until someone reads it."""
    reading, writing = os.pipe()
    size = fcntl.fcntl(writing, fcntl.F_SETPIPE_SZ, 4096)
    os.write(writing, b"\n" * (size - room))
    return reading, writing


def finish(process, code=0):
    """Waits for a process, checks its exit code, and returns its output and its messages."""
    output, messages = process.communicate(timeout=60)
    assert process.returncode == code, (process.args, process.returncode, messages)
    return output, messages


def run(*words, code=0):
    return finish(start(*words), code)


def until(condition):
    deadline = time.monotonic() + 30
    while not condition():
        assert time.monotonic() < deadline, "it never happened"
        time.sleep(0.005)


def staying(name):
    return ["--", "sh", "-c", STAY, name]


def has_begun(name):
    return os.path.exists(name + ".in")


def await_begun(name):
    """Returns the process ID of a staying command, once it runs."""
    until(lambda: has_begun(name))
    with open(name + ".in") as file:
        return int(file.read())


def let_go(name):
    open(name + ".go", "w").close()


def forget(name):
    """Lets a name be used again, once its staying command has been let go and has ended."""
    os.remove(name + ".in")
    os.remove(name + ".go")


def parent_of(pid):
    with open(f"/proc/{pid}/stat") as file:
        return int(file.read().rpartition(") ")[2].split()[1])


def ancestor_running(words, pid):
    """Returns the nearest process above this one whose command line begins with these words."""
    while True:
        ancestor = pid
        try:
            while ancestor := parent_of(ancestor):
                with open(f"/proc/{ancestor}/cmdline", "rb") as file:
                    if file.read().replace(b"\0", b" ").startswith(words):
                        return ancestor
            assert False, f"{pid} isn't below {words}"
        except (FileNotFoundError, ProcessLookupError):
            assert is_running(pid)  # One between them has just ended, so it has other ancestors now.


def tracker_of(pid):
    """The process that maintain starts a job through, which stops the job's processes and waits for them."""
    return ancestor_running(b"stet-exec", pid)


def keeper_of(pid):
    """The process that a reader's wrapper starts its command through."""
    return ancestor_running(b"/proc/self/exe keep", pid)


def is_running(pid):
    try:
        with open(f"/proc/{pid}/stat") as file:
            return file.read().rpartition(") ")[2][0] != "Z"
    except (FileNotFoundError, ProcessLookupError):
        return False


def kill_and_wait(pid):
    handle = os.pidfd_open(pid)
    os.kill(pid, signal.SIGKILL)
    assert select.select([handle], [], [], 30)[0]
    os.close(handle)


def is_locked(name="db"):
    folder = os.open(name, os.O_RDONLY)
    try:
        fcntl.flock(folder, fcntl.LOCK_EX | fcntl.LOCK_NB)
        return False
    except BlockingIOError:
        return True
    finally:
        os.close(folder)


def check_listed(folder, pid):
    """Status has to list just one reader, and name this process or a living one that it descends from."""
    shown = run("status", folder)[0]
    listed = [int(each) for each in re.findall(r"^reader: \S+ \(pid (\d+),", shown, re.MULTILINE)]
    line = [pid]
    while line[-1] not in [0, 1, os.getpid()]:
        line.append(parent_of(line[-1]))
    assert len(listed) == 1 and listed[0] in line[:-1] and is_running(listed[0]), (shown, line)


def queue_size():
    return len(os.listdir("db/.polite/queue"))


def start_report():
    """Returns a reader who stays until "report" is let go.

    It's the first of its kind and has only just begun, so it's expected to end soon.
    """
    report = start("read", "db", "-k", "report", *staying("report"))
    await_begun("report")
    return report


def close_gate_behind_report(allowance, *words, begin=start):
    """Returns such a report, and a maintain with these arguments whose gate is closed behind it."""
    run("init", "db", "--allowance", allowance, "--window", "1h")
    report = start_report()
    admin = begin("maintain", "db", *words)
    until(lambda: os.listdir("db/.polite/gate"))
    return report, admin


@contextlib.contextmanager
def one_processor():
    """Keeps what's started meanwhile to one processor, where a child often runs before its parent goes on."""
    allowed = os.sched_getaffinity(0)
    os.sched_setaffinity(0, [min(allowed)])
    try:
        yield
    finally:
        os.sched_setaffinity(0, allowed)


@contextlib.contextmanager
def one_busy_processor():
    with one_processor():
        rival = subprocess.Popen(["timeout", "60", "sh", "-c", "while :; do :; done"])
        try:
            yield
        finally:
            rival.terminate()
            rival.wait()


def case(test):
    """Runs a test at once, in a folder of its own that has the data folder db."""
    os.makedirs(test.__name__ + "/db")
    os.chdir(test.__name__)
    run("init", "db")
    test()
    os.chdir("..")
