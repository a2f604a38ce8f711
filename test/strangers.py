#!/usr/bin/env python3
"""A script that ends with `exec polite maintain` hands over its own children, which are no part of maintenance."""
from harness import *


def start_after(script, *words, **options):
    """Starts the program by exec from a shell, which first runs the script. That gets the program as $0."""
    quiet = dict(stdin=subprocess.DEVNULL, stdout=subprocess.DEVNULL, stderr=open("log", "w"))
    return subprocess.Popen(["sh", "-c", f'{script}\nexec "$0" "$@"', PROGRAM, *words], **(quiet | options))


@case
def a_report_on_another_folder_is_not_stopped_or_waited_for():
    os.mkdir("logs")
    run("init", "logs")
    admin = start_after("""("$0" read logs -k report -- sh -c 'sleep 6; touch done' & sleep 0.5) & sleep 0.1""",
                        "maintain", "db", "--job", "compact", "--limit", "3s", "--", "sleep", "1")
    assert admin.wait(30) == 0 and not is_locked() and not os.path.exists("done")
    assert re.search(r"job: compact \(1 run, usually 1(\.\d)?s", run("status", "db")[0])
    until(lambda: os.path.exists("done"))


@case
def a_limit_stops_the_jobs_daemon_and_not_the_scripts():
    admin = start_after("( (sleep 6; touch done) & sleep 0.5) & sleep 0.1",
                        "maintain", "db", "--limit", "1s", "--", "sh", "-c", 'setsid sh -c "sleep 3; touch late" & sleep 30')
    assert admin.wait(30) == 124 and not os.path.exists("done")
    until(lambda: os.path.exists("done"))
    assert not os.path.exists("late")
