#!/usr/bin/env python3
"""A script that ends with `exec polite maintain` hands over its own children, which are no part of maintenance."""
from harness import *


@case
def a_report_on_another_folder_is_not_stopped_or_waited_for():
    os.mkdir("logs")
    run("init", "logs")
    admin = start_after("""("$0" read logs -k report -- sh -c 'sleep 6; touch done' & sleep 0.5) & sleep 0.1""",
                        "maintain", "db", "--job", "compact", "--limit", "3s", "--", "sleep", "1")
    assert admin.wait(30) == 0 and not is_locked() and not os.path.exists("done")
    assert re.search(r"job: compact \(1 run, usually 1(\.\d)?s", run("status", "db")[0])
    until(lambda: os.path.exists("done"))


@case
def a_limit_stops_the_jobs_daemon_and_not_the_scripts():
    admin = start_after("( (sleep 6; touch done) & sleep 0.5) & sleep 0.1",
                        "maintain", "db", "--limit", "1s", "--", "sh", "-c", 'setsid sh -c "sleep 3; touch late" & sleep 30')
    assert admin.wait(30) == 124 and not os.path.exists("done")
    until(lambda: os.path.exists("done"))
    assert not os.path.exists("late")


# Notes every signal that it gets, and stays until it's let go.
WITNESS = 'trap "touch $0.signalled" HUP INT QUIT TERM CONT; ' + STAY
IN_JOB = "until [ -e job.in ]; do sleep 0.01; done"

# Each leaves a witness that has, by the time the job ends, come to be related to maintain in its own way.
STRANGERS = {
    "child": 'sh -c "$WITNESS" stranger &',
    "orphaned before": '(sh -c "$WITNESS" stranger &)',
    "orphaned meanwhile": f'(sh -c "$WITNESS" stranger & {IN_JOB}) &',
    "born meanwhile": f'({IN_JOB}; setsid sh -c "$WITNESS" stranger &) &',
    "in a dead child's group": """setsid sh -c 'sh -c "$WITNESS" stranger &' & exec python3 -c '
import os, sys; os.waitid(os.P_ALL, 0, os.WEXITED | os.WNOWAIT); os.execv(sys.argv[1], sys.argv[1:])' "$0" "$@" """,
    "reader": f"""({IN_JOB}; sh -c "$WITNESS" stranger & "$0" read db -k x -- touch entered) &""",
}

# The job's daemon has no variable, descriptor, group or parent by which to know it.
JOB = CLOSE_LENT + f"""(env -i setsid sh -c 'PATH={os.defpath}; {STAY}' daemon &); until [ -e daemon.in ]; do sleep 0.01; done
    touch job.in; until [ -e stranger.in ]; do sleep 0.01; done; sleep 0.2; """

# Each has maintain's options, the job's last step, and the exit code.
ENDINGS = {
    "exit": ([], "exit 7", 7),
    "exit within a limit": (["--limit", "1h"], "exit 7", 7),
    "signal": ([], "kill -KILL $$", 137),
    "limit": (["--limit", "3s"], "sleep 60", 124),
    "killed tracker": ([], "(sleep 1; touch daemon.go) & kill -KILL $PPID; sleep 60", 137),
    "killed tracker and limit": (["--limit", "3s"], "kill -KILL $PPID; sleep 60", 124),
}


@case
def maintenance_is_all_that_its_command_started_and_nothing_else_however_it_ends():
    for ending, (options, last_step, code) in ENDINGS.items():
        admins = {}
        for stranger, script in STRANGERS.items():
            folder = f"{ending}, {stranger}"
            os.makedirs(folder + "/db")
            run("init", folder + "/db")
            admins[folder] = start_after(script, "maintain", "db", *options, "--", "bash", "-c", JOB + last_step,
                                         cwd=folder, env=os.environ | {"WITNESS": WITNESS})
        try:
            for folder, admin in admins.items():
                assert admin.wait(30) == code, folder
                assert not is_running(await_begun(folder + "/daemon")), folder
                assert is_running(await_begun(folder + "/stranger")), folder
                until(lambda: not is_locked(folder + "/db"))
                if folder.endswith("reader"):
                    until(lambda: os.path.exists(folder + "/entered"))
        finally:
            for folder in admins:
                let_go(folder + "/stranger")
        for folder in admins:
            until(lambda: not is_running(await_begun(folder + "/stranger")))
            assert not os.path.exists(folder + "/stranger.signalled"), folder


def start_with_child(*words, **options):
    return start_after("sh -c 'while kill -0 $PPID; do sleep 0.05; done' 2> /dev/null > /dev/null &", *words, **options)


@case
def a_deputy_passes_on_the_streams_descriptors_and_arguments():
    folder = os.fsdecode(b"caf\xe9")
    os.rename("db", folder)
    with open("extra", "w") as extra:
        admin = start_with_child("maintain", folder, "--", "sh", "-c", f'cat; echo "$0" > /dev/fd/{extra.fileno()}; exit 7', "--",
                                 stdin=subprocess.PIPE, stdout=subprocess.PIPE, pass_fds=[extra.fileno()])
    assert admin.communicate(b"in", timeout=30)[0] == b"in" and admin.returncode == 7
    assert open("extra").read() == "--\n" and open("log").read().count("maintenance is over") == 1


@case
def a_maintain_with_a_deputy_goes_by_its_own_pid_and_opens_the_gate_if_stopped_or_killed():
    for stop in [signal.SIGTERM, signal.SIGINT, signal.SIGKILL]:
        report, admin = close_gate_behind_report("1h", "--", "true", begin=start_with_child)
        until(lambda: f"attempt: pid {admin.pid}, for which" in run("status", "db")[0])
        admin.send_signal(stop)
        assert admin.wait(30) == -stop
        run("read", "db", "-k", "peek", "--patience", "10s", "--", "true")
        assert stop == signal.SIGKILL or f"abandoned because of {stop.name}" in open("log").read()
        let_go("report")
        finish(report)
        forget("report")
    assert f"pid {admin.pid} was cut short" in run("maintain", "db", "--", "true")[1]


@case
def a_deputys_job_hears_a_signal_once_whether_or_not_it_was_for_the_group():
    # The job counts each delivery, however close together they come.
    count = "import os, signal, time; signal.signal(15, lambda *_: 0); log = os.open('heard', os.O_WRONLY | os.O_NONBLOCK); " \
            "signal.set_wakeup_fd(log); open('job.in', 'w'); time.sleep(2)"
    open("heard", "w").close()
    admin = start_with_child("maintain", "db", "--", "python3", "-c", count, process_group=0)
    until(lambda: has_begun("job"))
    os.killpg(admin.pid, signal.SIGTERM)
    time.sleep(0.3)
    admin.terminate()
    assert admin.wait(30) == 0 and os.path.getsize("heard") == 2


@case
def a_deputys_job_that_reads_its_own_folder_is_refused():
    inner = ["env", "-i", PROGRAM, "read", "db", "-k", "check", "--", "/bin/true"]
    assert start_with_child("maintain", "db", "--", *inner).wait(30) == 125
    assert "would wait for itself" in open("log").read()


@case
def a_hangup_stops_the_job_unless_maintain_is_under_nohup_with_or_without_a_deputy():
    for script in ["", "sleep 3 &"]:
        for prefix, code in [("nohup", 0), ("", 128 + signal.SIGHUP)]:
            admin = start_after(script, "maintain", "db", *staying("job"), last_line=f'exec {prefix} "$0" "$@"',
                                preexec_fn=heed_hangups)
            job = await_begun("job")
            admin.send_signal(signal.SIGHUP)
            if prefix:
                time.sleep(1)
                assert is_running(job), script
            else:
                until(lambda: not is_running(job))
            let_go("job")
            assert admin.wait(30) == code, (script, prefix)
            forget("job")
