#!/usr/bin/env python3
"""Maintenance may end by putting a new folder, or new records, where the old ones were."""
from harness import *


def start_replacing(script):
    """Returns an administrator who runs the script once it's let go."""
    admin = start("maintain", "db", "--", "sh", "-c", STAY + "; " + script, "first", PROGRAM)
    await_begun("first")
    return admin


@case
def an_administrator_who_was_waiting_closes_the_new_folders_gate():
    first = start_replacing("cp -a db new; mv db old; mv new db")
    second = start("maintain", "db", *staying("second"))
    assert "another administrator" in second.stderr.readline()
    let_go("first")
    finish(first)
    await_begun("second")
    shown = run("status", "db")[0]
    let_go("second")
    finish(second)
    assert f"attempt: pid {second.pid}, for which" in shown, shown


def check_everyone_follows(script):
    first = start_replacing(script)
    reader = start("read", "db", "-k", "report", *staying("report"))
    until(lambda: os.listdir("db/.polite/queue"))
    let_go("first")
    finish(first)
    await_begun("report")
    shown = run("status", "db")[0]
    let_go("report")
    assert finish(reader) == ("", "") and f"reader: report (pid {reader.pid}," in shown, (script, shown)
    os.remove("first.in")
    os.remove("first.go")

    first = start_replacing(script)
    second = start("maintain", "db", "--", "sh", "-c", '[ -e finished ] && "$0" status db', PROGRAM)
    assert "another administrator" in second.stderr.readline()
    let_go("first")
    finish(first)
    assert f"attempt: pid {second.pid}, for which" in finish(second)[0], script


@case
def however_the_records_are_replaced_those_who_were_waiting_use_the_new_ones():
    scripts = [
        "cp -a db new; mv db old$$; mv new db",
        'mkdir new; "$1" init new; mv db old$$; mv new db',
        'mkdir v$$; "$1" init v$$; ln -s v$$ link; [ -L db ] || mv db v0; mv -T link db',
        'mv db/.polite old$$; "$1" init db',
        "cp -al db/.polite new; mv db/.polite old$$; mv new db/.polite",
        "cp db/.polite/tickets new; mv new db/.polite/tickets",
    ]
    for number, script in enumerate(scripts):
        os.makedirs(f"{number}/db")
        os.chdir(str(number))
        run("init", "db", "--allowance", "1h", "--window", "1ms")
        # The second administrator mustn't begin before the first has finished.
        check_everyone_follows(f"rm -f finished; {script}; sleep 0.2; touch finished")
        os.chdir("..")


@case
def a_job_that_replaces_the_folder_is_remembered_in_the_new_one():
    run("maintain", "db", "--job", "rebuild", "--", "sh", "-c", "cp -a db new; mv db old; mv new db")
    assert "job: rebuild (1 run," in run("status", "db")[0]


def charges():
    """Each is its attempt's ticket, when that ended and what it cost."""
    return sorted(tuple(map(int, name.split(","))) for name in os.listdir("db/.polite/charges") if name.count(",") == 2)


def run_with_queue(name, readers, waiting, last_step, first_step=":"):
    """Runs a job that keeps readers waiting for at least this long each, and returns maintain's messages."""
    admin = start("maintain", "db", "--", "sh", "-c", f"{first_step}; {STAY}; {last_step}", name, PROGRAM)
    await_begun(name)
    queue = [start("read", "db", "-k", "page", "--", "true") for _ in range(readers)]
    until(lambda: len(os.listdir("db/.polite/queue")) >= readers)
    time.sleep(waiting)
    let_go(name)
    for reader in queue:
        reader.communicate(timeout=60)  # It fails if it looks while there's no folder.
    return finish(admin)[1]


@case
def a_job_that_swaps_in_a_copy_spends_the_allowance():
    run("init", "db", "--window", "1h")
    assert "4 readers waited" in run_with_queue("job", 4, 0.8, "mv db old; mv new db", "cp -a db new")
    for _ in range(2):
        messages = run("maintain", "db", "--patience", "0s", "--", "true", code=75)[1]
        assert "waiting for the spent allowance to come back" in messages and "cut short" not in messages, messages
    shown = run("status", "db")[0]
    assert ", 0s left" in shown and "cut short" not in shown, shown


@case
def one_that_restores_a_backup_keeps_the_earlier_charges_too():
    run("init", "db", "--allowance", "1m", "--window", "1h")
    subprocess.check_call(["cp", "-a", "db", "backup"])
    run_with_queue("first", 1, 0.5, ":")
    [first] = charges()
    run_with_queue("second", 1, 0.7, "mv db old; mv backup db")
    [second] = [charge for charge in charges() if charge != first]
    assert first in charges() and first[2] >= 500_000 and second[2] >= 700_000
    left = float(re.search(r", ([\d.]+)s left", run("status", "db")[0])[1])
    assert abs(60 - (first[2] + second[2]) / 1e6 - left) <= 0.051
