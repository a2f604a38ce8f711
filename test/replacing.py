#!/usr/bin/env python3
"""Maintenance may end by putting a new folder, or new records, where the old ones were."""
from harness import *


def start_replacing(script):
    """Returns an administrator who runs the script once it's let go."""
    admin = start("maintain", "db", "--", "sh", "-c", STAY + "; " + script, "first", PROGRAM)
    await_begun("first")
    return admin


@case
def an_administrator_who_was_waiting_closes_the_new_folders_gate():
    first = start_replacing("cp -a db new; mv db old; mv new db")
    second = start("maintain", "db", *staying("second"))
    assert "another administrator" in second.stderr.readline()
    let_go("first")
    finish(first)
    await_begun("second")
    shown = run("status", "db")[0]
    let_go("second")
    finish(second)
    assert f"attempt: pid {second.pid}, for which" in shown, shown


def check_everyone_follows(script):
    first = start_replacing(script)
    reader = start("read", "db", "-k", "report", *staying("report"))
    until(lambda: os.listdir("db/.polite/queue"))
    let_go("first")
    finish(first)
    await_begun("report")
    shown = run("status", "db")[0]
    let_go("report")
    assert finish(reader) == ("", "") and f"reader: report (pid {reader.pid}," in shown, (script, shown)
    forget("first")

    first = start_replacing(script)
    second = start("maintain", "db", "--", "sh", "-c", '[ -e finished ] && "$0" status db', PROGRAM)
    assert "another administrator" in second.stderr.readline()
    let_go("first")
    finish(first)
    assert f"attempt: pid {second.pid}, for which" in finish(second)[0], script


@case
def however_the_records_are_replaced_those_who_were_waiting_use_the_new_ones():
    scripts = [
        "cp -a db new; mv db old$$; mv new db",
        'mkdir new; "$1" init new; mv db old$$; mv new db',
        'mkdir v$$; "$1" init v$$; ln -s v$$ link; [ -L db ] || mv db v0; mv -T link db',
        'mv db/.polite old$$; "$1" init db',
        "cp -al db/.polite new; mv db/.polite old$$; mv new db/.polite",
        "cp db/.polite/tickets new; mv new db/.polite/tickets",
    ]
    for number, script in enumerate(scripts):
        os.makedirs(f"{number}/db")
        os.chdir(str(number))
        run("init", "db", "--allowance", "1h", "--window", "1ms")
        # The second administrator mustn't begin before the first has finished.
        check_everyone_follows(f"rm -f finished; {script}; sleep 0.2; touch finished")
        os.chdir("..")


@case
def a_job_that_replaces_the_folder_is_remembered_in_the_new_one():
    run("maintain", "db", "--job", "rebuild", "--", "sh", "-c", "cp -a db new; mv db old; mv new db")
    assert "job: rebuild (1 run," in run("status", "db")[0]


@case
def a_job_can_only_read_its_hard_linked_snapshot_once_that_has_records_of_its_own():
    read = '"$0" read snap -k verify -- true'
    _, messages = run("maintain", "db", "--", "sh", "-c", "cp -al db snap; " + read, PROGRAM, code=125)
    assert "would wait for itself" in messages, messages
    run("maintain", "db", "--", "sh", "-c", 'rm -r snap; cp -al db snap; rm -r snap/.polite; "$0" init snap; ' + read, PROGRAM)


def charges():
    """Each is its attempt's ticket, when that ended and what it cost."""
    return sorted(tuple(map(int, name.split(","))) for name in os.listdir("db/.polite/charges") if name.count(",") == 2)


def run_with_queue(name, readers, waiting, last_step, first_step=":"):
    """Runs a job that keeps readers waiting for at least this long each, and returns maintain's messages."""
    admin = start("maintain", "db", "--", "sh", "-c", f"{first_step}; {STAY}; {last_step}", name, PROGRAM)
    await_begun(name)
    queue = [start("read", "db", "-k", "page", "--", "true") for _ in range(readers)]
    until(lambda: queue_size() >= readers)
    time.sleep(waiting)
    let_go(name)
    for reader in queue:
        reader.communicate(timeout=60)  # It fails if it looks while there's no folder.
    return finish(admin)[1]


@case
def a_job_that_swaps_in_a_copy_spends_the_allowance():
    run("init", "db", "--window", "1h")
    assert "4 readers waited" in run_with_queue("job", 4, 0.8, "mv db old; mv new db", "cp -a db new")
    for _ in range(2):
        messages = run("maintain", "db", "--patience", "0s", "--", "true", code=75)[1]
        assert "waiting for the spent allowance to come back" in messages and "cut short" not in messages, messages
    shown = run("status", "db")[0]
    assert ", 0s left" in shown and "cut short" not in shown, shown


@case
def a_job_that_restores_a_backup_keeps_its_charge_and_the_earlier_ones():
    run("init", "db", "--allowance", "1m", "--window", "1h")
    subprocess.check_call(["cp", "-a", "db", "backup"])
    run_with_queue("first", 1, 0.5, ":")
    [first] = charges()
    run_with_queue("second", 1, 0.7, "mv db old; mv backup db")
    [second] = [charge for charge in charges() if charge != first]
    assert first in charges() and first[2] >= 500_000 and second[2] >= 700_000
    left = float(re.search(r", ([\d.]+)s left", run("status", "db")[0])[1])
    assert abs(60 - (first[2] + second[2]) / 1e6 - left) <= 0.051


# Each gets the folder `backup`, which was copied during an earlier job that had a queue.
REPLACEMENTS = {
    "none": ":",
    "copy": "cp -a db new; mv db old; mv new db",
    "plain copy": "cp -r db new; mv db old; mv new db",
    "hard links": "cp -al db new; mv db old; mv new db",
    "backup": "mv db old; mv backup db",
    "backup in place": "cp -a backup/. db",
    "backup's gate in place": "cp -a backup/.polite/gate db/.polite",
    "new folder": 'mkdir new; "$1" init new; mv db old; mv new db',
    "link": "cp -a db new; mv db old; ln -s new db",
    "new records": 'mv db/.polite old; "$1" init db',
    "copy, and failure": "cp -a db new; mv db old; mv new db; exit 3",
}


@case
def whatever_replaces_the_records_they_have_each_charge_once_and_no_attempt():
    for name, script in REPLACEMENTS.items():
        for window in ["1h", "1ms"]:  # With the second, the backup's attempt has been forgotten.
            os.makedirs(f"{name} {window}/db")
            os.chdir(f"{name} {window}")
            run("init", "db", "--allowance", "1h", "--window", window)
            run_with_queue("first", 1, 0, "cp -a db backup")
            earlier = charges() if window == "1h" else []

            admin = start("maintain", "db", "--", "sh", "-c", f"{STAY}; {script}", "second", PROGRAM)
            await_begun("second")
            ticket = int(os.listdir("db/.polite/gate")[0].split(",")[0])
            run("read", "db", "-k", "page", "--patience", "0s", "--", "true", code=75)
            open(f"db/.polite/queue/{ticket},1,1000,8000", "w").close()  # This reader waited 7 ms.
            let_go("second")
            messages = finish(admin, 3 if "failure" in name else 0)[1]

            assert [charge for charge in charges() if charge[0] != ticket] == earlier, (name, window)
            assert [cost for each, _, cost in charges() if each == ticket] == [7000], (name, window)
            assert os.listdir("db/.polite/gate") == [] and "couldn't" not in messages, (name, window, messages)
            later = run("status", "db")[0] + run("maintain", "db", "--", "true")[1]
            assert "cut short" not in later and "gave up" not in later, (name, window, later)
            os.chdir("..")


@case
def a_folder_that_is_swapped_in_keeps_its_own_policy_charges_and_killed_attempt():
    os.mkdir("new")
    run("init", "new", "--allowance", "7s", "--window", "2h")
    run("maintain", "new", "--", "true")
    killed = start("maintain", "new", *staying("killed"))
    await_begun("killed")
    killed.kill()
    until(lambda: not is_locked("new"))
    run("maintain", "db", "--", "sh", "-c", "mv db old; mv new db")
    assert len(charges()) == 2 and "7s of reader waiting per 2h00m" in run("status", "db")[0]
    assert f"pid {killed.pid} was cut short" in run("maintain", "db", "--", "true")[1]


@case
def missing_records_get_a_warning():
    run("init", "db", "--allowance", "1h", "--window", "1h")
    run("maintain", "db", "--", "true")
    messages = run_with_queue("job", 1, 0.1, "cp -a db new; mv db old; mv new db; rm -r old")
    assert "couldn't be charged" in messages and "cut short" not in run("status", "db")[0], messages
    assert len(charges()) == 2 and max(cost for _, _, cost in charges()) >= 100_000
    assert "couldn't be charged" in run("maintain", "db", "--", "sh", "-c", "mv db old; mkdir db; exit 7", code=7)[1]


def lines_after_the_lock(script):
    """Runs a job that exits 7, and returns what maintain says once it has the lock."""
    _, got_lock, *rest = run("maintain", "db", "--", "sh", "-c", script + "; exit 7", PROGRAM, code=7)[1].splitlines()
    assert "got the lock" in got_lock
    return rest


@case
def a_new_folder_with_no_records_gets_a_warning_and_then_the_usual_report():
    warning, over = lines_after_the_lock("mv db old; mkdir db")
    assert "the folder that's there now couldn't be charged" in warning, warning
    assert over.endswith("maintenance is over, and no reader waited"), over


@case
def a_job_that_removes_the_old_records_gets_just_one_warning():
    [over] = lines_after_the_lock('mkdir new; "$0" init new; mv db old; mv new db; rm -r old')
    assert re.search(r"maintenance is over, but couldn't be charged yet: .*no such file or folder", over), over
    [over] = lines_after_the_lock("rm -r db")  # There's then nothing to hand over to, either.
    assert "maintenance is over, but couldn't be charged yet" in over, over


@case
def an_administrator_who_gets_to_the_copy_first_is_not_disturbed_or_waited_for():
    run("init", "db", "--allowance", "1h", "--window", "1h")
    first = start("maintain", "db", "--", "sh", "-c", "cp -a db new; mv db old; mv new db; " + STAY, "first")
    await_begun("first")
    second = start("maintain", "db", *staying("second"))
    await_begun("second")
    reader = start("read", "db", "-k", "page", "--", "true")
    until(lambda: os.listdir("db/.polite/queue"))
    let_go("first")
    finish(first)
    let_go("second")
    assert "1 reader waited" in finish(second)[1]
    finish(reader)
    assert len(charges()) == 2


@case
def readers_who_were_queued_are_charged_to_the_next_attempt_on_the_new_folder():
    for number, cleanup in enumerate([":", "rm -r old"]):
        os.makedirs(f"{number}/db")
        os.chdir(str(number))
        run("init", "db", "--allowance", "1h")
        first = start_replacing(f'mkdir new; "$1" init new --allowance 1h; mv db old; mv new db; {cleanup}')
        reader = start("read", "db", "-k", "page", "--", "true")
        until(lambda: os.listdir("db/.polite/queue"))
        reader.send_signal(signal.SIGSTOP)  # So it doesn't get in between the jobs.
        try:
            let_go("first")
            finish(first)
            second = start("maintain", "db", *staying("second"))
            await_begun("second")
        finally:
            reader.send_signal(signal.SIGCONT)
        until(lambda: os.listdir("db/.polite/queue"))
        let_go("second")
        assert "1 reader waited" in finish(second)[1] and finish(reader) == ("", "")
        os.chdir("..")
