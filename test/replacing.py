#!/usr/bin/env python3
"""Maintenance may end by putting a new folder, or new records, where the old ones were."""
from harness import *


def start_replacing(script):
    """Returns an administrator who runs the script once it's let go."""
    admin = start("maintain", "db", "--", "sh", "-c", STAY + "; " + script, "first", PROGRAM)
    await_begun("first")
    return admin


@case
def an_administrator_who_was_waiting_closes_the_new_folders_gate():
    first = start_replacing("cp -a db new; mv db old; mv new db")
    second = start("maintain", "db", *staying("second"))
    assert "another administrator" in second.stderr.readline()
    let_go("first")
    finish(first)
    await_begun("second")
    shown = run("status", "db")[0]
    let_go("second")
    finish(second)
    assert f"attempt: pid {second.pid}, for which" in shown, shown


def check_everyone_follows(script):
    first = start_replacing(script)
    reader = start("read", "db", "-k", "report", *staying("report"))
    until(lambda: os.listdir("db/.polite/queue"))
    let_go("first")
    finish(first)
    await_begun("report")
    shown = run("status", "db")[0]
    let_go("report")
    assert finish(reader) == ("", "") and f"reader: report (pid {reader.pid}," in shown, (script, shown)
    os.remove("first.in")
    os.remove("first.go")

    first = start_replacing(script)
    second = start("maintain", "db", "--", "sh", "-c", '[ -e finished ] && "$0" status db', PROGRAM)
    assert "another administrator" in second.stderr.readline()
    let_go("first")
    finish(first)
    assert f"attempt: pid {second.pid}, for which" in finish(second)[0], script


@case
def however_the_records_are_replaced_those_who_were_waiting_use_the_new_ones():
    scripts = [
        "cp -a db new; mv db old$$; mv new db",
        'mkdir new; "$1" init new; mv db old$$; mv new db',
        'mkdir v$$; "$1" init v$$; ln -s v$$ link; [ -L db ] || mv db v0; mv -T link db',
        'mv db/.polite old$$; "$1" init db',
        "cp -al db/.polite new; mv db/.polite old$$; mv new db/.polite",
        "cp db/.polite/tickets new; mv new db/.polite/tickets",
    ]
    for number, script in enumerate(scripts):
        os.makedirs(f"{number}/db")
        os.chdir(str(number))
        run("init", "db", "--allowance", "1h", "--window", "1ms")
        # The second administrator mustn't begin before the first has finished.
        check_everyone_follows(f"rm -f finished; {script}; sleep 0.2; touch finished")
        os.chdir("..")


@case
def a_job_that_replaces_the_folder_is_remembered_in_the_new_one():
    run("maintain", "db", "--job", "rebuild", "--", "sh", "-c", "cp -a db new; mv db old; mv new db")
    assert "job: rebuild (1 run," in run("status", "db")[0]
