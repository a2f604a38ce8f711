#!/usr/bin/env python3
"""At its limit, every process of maintenance is stopped, and readers get in once they've gone."""
from harness import *

# Notes each TERM and carries on, appending to a file every 50 ms for a minute.
WRITER = 'trap "echo >> $0.term" TERM; echo $$ > "$0.new"; mv "$0.new" "$0.in"; ' \
         'for i in $(seq 1200); do echo >> "$0.log"; sleep 0.05; done'

# How late a busy machine may be. It's less than any other grace would add.
SLACK = 1.2


def start_job(limit, script, **options):
    """The script gets WRITER as $0, and doesn't keep the lock's descriptor."""
    return start("maintain", "db", "--limit", f"{limit}s", "--", "bash", "-c", CLOSE_LENT + script, WRITER, **options)


def check_stopped(script, writers=("child",), limit=0.5, meanwhile=lambda admin: None, has_grace=True):
    began = time.monotonic()
    admin = start_job(limit, script)
    pids = [await_begun(name) for name in writers]
    running = time.monotonic()
    reader = start("read", "db", "-k", "check", "--", "cat", *[name + ".log" for name in writers])
    meanwhile(admin)

    _, messages = finish(admin, 124)
    assert began + limit + 2 <= time.monotonic() <= running + limit + 2 + SLACK, time.monotonic() - began
    assert messages.count("stopped at its limit of") == 1 == messages.count("closing the gate"), messages
    assert not any(is_running(pid) for pid in pids)
    assert all(os.path.exists(name + ".term") for name in writers) or not has_grace
    assert finish(reader)[0] == "".join(open(name + ".log").read() for name in writers)


@case
def a_child_that_ignores_term_is_killed_though_its_script_exits_0():
    check_stopped('trap "exit 0" TERM; setsid sh -c "$0" child & wait')


@case
def a_child_that_was_left_behind_and_ignores_term_is_killed():
    check_stopped('setsid sh -c "$0" child &')


@case
def the_limit_cuts_short_the_minute_that_follows_a_request_to_stop():
    check_stopped('trap "exit 0" TERM; setsid sh -c "$0" child & wait',
                  meanwhile=lambda admin: time.sleep(0.2) or admin.terminate())


@case
def term_reaches_every_process_even_if_their_parents_stay():
    check_stopped('sh -c "$0" child & setsid sh -c "$0" daemon & (setsid sh -c "$0" orphan &); exec sh -c "$0" job',
                  writers=["child", "daemon", "orphan", "job"])


@case
def a_frozen_tracker_does_not_hold_up_the_limit():
    # It's the tracker that sends TERM, so this job only gets that along with KILL.
    check_stopped('kill -STOP $PPID; exec sh -c "$0" child', has_grace=False)


def kill_tracker(admin):
    kill_and_wait(tracker_of(await_begun("child")))


@case
def the_limit_holds_if_the_tracker_is_killed_before_it():
    # The script dies with its tracker. That leaves a process in its group, one that leads another,
    # and one whose parent dies of TERM.
    check_stopped("""sh -c 'trap : TERM; sh -c "$0" child; true' "$0" & setsid sh -c "$0" daemon &
                     sh -c 'setsid sh -c "$0" late; true' "$0" & wait""",
                  writers=["child", "daemon", "late"], limit=1, meanwhile=kill_tracker)


@case
def the_limit_holds_if_the_tracker_is_killed_between_term_and_kill():
    check_stopped('trap : TERM; setsid sh -c "$0" child; true',
                  meanwhile=lambda admin: until(lambda: os.path.exists("child.term")) or kill_tracker(admin))


@case
def the_limit_holds_if_the_tracker_is_killed_as_the_command_begins():
    check_stopped('setsid sh -c "$0" child & kill -KILL $PPID')


@case
def without_the_tracker_kill_reaches_any_depth_and_spares_a_stranger():
    nested = 'trap "" TERM; if [ $1 = 0 ]; then sh -c "$2" child; else setsid sh -c "$0" "$0" $(($1 - 1)) "$2"; fi; true'
    admin = start_with_filter("maintain", "db", "--limit", "1s", "--", "sh", "-c", nested, nested, "20", WRITER)
    child = await_begun("child")
    running = time.monotonic()
    kill_tracker(admin)
    finish(admin, 124)
    assert time.monotonic() <= running + 3 + SLACK
    assert not is_running(child) and not is_locked() and os.path.exists("filtered")


@case
def the_limit_stops_orphans_that_keep_handing_over_to_new_ones():
    began = time.monotonic()
    relay = 'trap "" TERM; hop() { sleep 0.002; if [ $SECONDS -lt 20 ]; then hop & fi; }; hop; kill -KILL $PPID'
    finish(start_job(0.5, relay), 124)
    assert time.monotonic() - began < 10 and not is_locked()


@case
def orphans_that_end_in_time_have_not_reached_the_limit():
    admin = start("maintain", "db", "--limit", "1m", "--", "sh", "-c", 'sh -c "$0" child; true', STAY)
    kill_tracker(admin)
    let_go("child")
    assert "limit" not in finish(admin, 128 + signal.SIGKILL)[1]


@case
def the_exit_code_at_a_limit_is_124_however_the_command_ends():
    for ending in ["exit 0", "exit 7", "kill -INT $$", "kill -KILL $$"]:
        finish(start_job(0.3, f"trap '{ending}' TERM; sleep 30 & wait"), 124)
    finish(start_job(0.3, "kill -STOP $$"), 124)
    finish(start_job(0.3, "sleep 30 & exit 7"), 124)
    finish(start_job(100, "exit 7"), 7)


@case
def a_job_that_ended_while_its_administrator_was_frozen_keeps_its_exit_code():
    # The job's parent is its tracker, whose own parent is maintain.
    admin = start_job(1, "kill -STOP $(cut -d' ' -f4 /proc/$PPID/stat); touch job.in; exit 7")
    until(lambda: has_begun("job"))
    time.sleep(1.1)
    admin.send_signal(signal.SIGCONT)
    assert "limit" not in finish(admin, 7)[1]


@case
def a_stalled_log_does_not_hold_up_the_limit():
    reading, writing = stalled_pipe(room=100)  # This is enough to announce the attempt.
    admin = start_job(0.5, 'exec sh -c "$0" job 2> /dev/null', stderr=writing)
    os.close(writing)
    job = await_begun("job")
    run("read", "db", "-k", "check", "--", "true")
    assert not is_running(job)
    with open(reading) as log:
        assert log.read().count("stopped at its limit of 500ms") == 1
    finish(admin, 124)


@case
def a_limit_parts_two_jobs_that_wait_for_each_other():
    os.mkdir("other")
    run("init", "other")
    script = 'touch $1.in; until [ -e $2.in ]; do sleep 0.01; done; "$0" read $2 -k x -- true'
    second = start("maintain", "other", "--", "sh", "-c", script, PROGRAM, "other", "db")
    until(lambda: has_begun("other"))
    first = start("maintain", "db", "--limit", "1s", "--", "sh", "-c", script, PROGRAM, "db", "other")
    finish(first, 124)
    finish(second)


@case
def a_reader_that_the_job_started_is_stopped_with_it_and_no_other():
    os.mkdir("other")
    run("init", "other")
    bystander = start("read", "other", "-k", "report", *staying("report"))
    report = await_begun("report")
    check_stopped('"$PROGRAM" read other -k x -- sh -c "$0" child')
    assert is_running(report)
    let_go("report")
    finish(bystander)
    assert not is_locked("other")


@case
def the_limit_holds_if_the_tracker_is_frozen_before_it_says_that_the_command_has_begun():
    # On one busy processor, the command often gets to freeze its tracker first.
    with one_busy_processor():
        folders = [str(number) for number in range(12)]
        for folder in folders:
            os.mkdir(folder)
            run("init", folder)
        began = time.monotonic()
        admins = [start("maintain", folder, "--limit", "500ms", "--", "sh", "-c", "kill -STOP $PPID; setsid sleep 40; true")
                  for folder in folders]
        for admin in admins:
            assert "stopped at its limit" in finish(admin, 124)[1]
        assert time.monotonic() - began < 15 and not any(is_locked(folder) for folder in folders)
