#!/usr/bin/env python3
"""The lock lasts exactly as long as the processes of a maintenance command, however they end."""
import itertools
import signal
from harness import *


@case
def streams_and_exit_code_pass_through():
    admin = start("maintain", "db", "--", "sh", "-c", "cat; exit 7", stdin=subprocess.PIPE)
    assert admin.communicate("in")[0] == "in" and admin.returncode == 7
    assert not is_locked()


@case
def a_killed_command_frees_the_folder_only_after_its_processes_are_gone():
    admin = start("maintain", "db", "--", "sh", "-c", "trap '' TERM; sh -c \"$0\" job & wait", STAY)
    job = await_begun("job")
    admin.kill()
    until(lambda: not is_locked())
    assert not is_running(job)


@case
def a_killed_command_keeps_the_folder_for_a_job_that_closed_its_descriptors():
    admin = start("maintain", "db", "--", "bash", "-c", CLOSE_LENT + "trap '' TERM; " + STAY, "job")
    job = await_begun("job")
    admin.kill()
    until(lambda: not is_locked())
    assert not is_running(job)


@case
def maintain_stands_in_for_a_killed_tracker():
    admin = start("maintain", "db", "--", "bash", "-c", CLOSE_LENT + 'sh -c "$0" job; true', STAY)
    job = await_begun("job")
    os.kill(tracker_of(job), signal.SIGKILL)
    reader = start("read", "db", "-k", "check", "--", "test", "-e", "job.go")
    until(lambda: os.listdir("db/.polite/queue") or reader.poll() is not None)
    let_go("job")
    finish(reader)
    finish(admin, 128 + signal.SIGKILL)


@case
def a_process_that_is_left_behind_cannot_keep_the_folder():
    leave_daemon = 'setsid sh -c "$0" daemon & until [ -e daemon.in ]; do sleep 0.01; done'
    _, messages = run("maintain", "db", "--", "sh", "-c", leave_daemon, STAY)
    assert "left processes running, and they were stopped" in messages
    assert not is_locked() and not is_running(await_begun("daemon"))


@case
def ctrl_z_does_not_suspend_maintenance():
    admin = start("maintain", "db", *staying("job"), process_group=0)
    await_begun("job")
    admin.send_signal(signal.SIGTSTP)
    let_go("job")
    finish(admin)


@case
def a_request_to_stop_reaches_the_job():
    admin = start("maintain", "db", *staying("job"))
    await_begun("job")
    admin.terminate()
    finish(admin, 128 + signal.SIGTERM)
    assert not is_locked()


@case
def what_a_job_leaves_after_a_request_to_stop_is_given_time_to_finish():
    job = """trap "exit 0" TERM; setsid sh -c "trap '' TERM; touch leftover.in; sleep 6; touch done" & wait"""
    script = start_after("", "maintain", "db", "--", "sh", "-c", job, shell="bash", stdout=subprocess.PIPE,
                         last_line='"$0" "$@" & echo $!; wait $!')
    admin = int(script.stdout.readline())
    until(lambda: has_begun("leftover"))
    os.kill(admin, signal.SIGTERM)
    assert script.wait(30) == 0 and os.path.exists("done")
    assert "stop" not in open("log").read()


@case
def a_job_cannot_keep_readers_out_by_asking_at_the_terminal():
    _keyboard, admin = start_at_terminal("maintain", "db", "--", "sh", "-c", "cat; echo on; cat /dev/tty")
    output, messages = finish(admin, 128 + signal.SIGTERM)
    assert output == "on\n" and "can't use the terminal" in messages
    assert not is_locked()


@case
def a_job_cannot_keep_readers_out_by_asking_at_the_terminal_under_timeout():
    _keyboard, admin = start_at_terminal("maintain", "db", "--", "timeout", "100", "cat", "/dev/tty")
    assert "can't use the terminal" in finish(admin, 128 + signal.SIGTERM)[1]
    assert not is_locked()


@case
def whichever_process_uses_the_terminal_and_whatever_it_ignores_the_job_is_ended():
    uses = ["cat /dev/tty", "stty -F /dev/tty -echo"]
    places = ["{}; exit $?", "timeout 100 {}; exit $?", "trap : TTIN TTOU; {}; exit $?"]
    runs = []
    for number, (use, place, opening) in enumerate(itertools.product(uses, places, ["", "trap '' TERM; "])):
        os.mkdir(str(number))
        run("init", str(number))
        runs.append(start_at_terminal("maintain", str(number), "--", "sh", "-c", opening + place.format(use)))
    for _keyboard, admin in runs:
        _, messages = admin.communicate(timeout=30)
        script = admin.args[-1]  # Under timeout, TERM is no longer ignored.
        ending = signal.SIGKILL if "TERM" in script and "timeout" not in script else signal.SIGTERM
        assert admin.returncode == 128 + ending and messages.count("can't use the terminal") == 1, (admin.args, messages)


@case
def a_job_that_is_only_paused_is_left_alone():
    _keyboard, admin = start_at_terminal("maintain", "db", *staying("job"))
    job = await_begun("job")
    os.kill(job, signal.SIGSTOP)
    time.sleep(1.5)  # This is longer than it takes to look for stopped processes.
    os.kill(job, signal.SIGCONT)
    let_go("job")
    finish(admin)


@case
def maintenance_cannot_wait_for_its_own_folder():
    os.mkdir("other")
    run("init", "other")
    outer = ["maintain", "db", "--", PROGRAM]
    run(*outer, "read", "other", "-k", "check", "--", "true")
    for inner in [["read", "db", "-k", "check"], ["maintain", "db"],
                  ["maintain", "other", "--", PROGRAM, "read", "db", "-k", "check"]]:
        _, messages = run(*outer, *inner, "--", "true", code=125)
        assert "would wait for itself" in messages


@case
def maintenance_that_has_lost_its_variables_cannot_wait_for_its_own_folder():
    # This is what sudo does to them.
    _, messages = run("maintain", "db", "--", "env", "-i", PROGRAM, "read", "db", "-k", "check", "--", "/bin/true", code=125)
    assert "would wait for itself" in messages


@case
def every_process_of_maintenance_is_refused_and_no_other():
    os.mkdir("other")
    run("init", "other")
    stripped = 'env -i setsid -w bash -c \'exec 100<&-; "$@"\' bash'
    routes = ['"$@"', stripped + ' "$@"', stripped + ' "$0" maintain other -- "$@"']
    for route, inner in itertools.product(routes, [["read", "db", "-k", "check"], ["maintain", "db"]]):
        # The subshell is orphaned, so this also tries a process whose parent has gone.
        for script in [route + "; echo $?", f"( (sleep 0.05; {route}; echo $?) & ) | cat"]:
            output, messages = run("maintain", "db", "--", "sh", "-c", script, PROGRAM, PROGRAM, *inner, "--", "/bin/true")
            assert output == "125\n" and "would wait for itself" in messages, (script, inner, messages)

    # A reader inside another folder's maintenance just queues.
    admin = start("maintain", "db", *staying("job"))
    await_begun("job")
    visitor = start("maintain", "other", "--", "env", "-i", PROGRAM, "read", "db", "-k", "check", "--", "/bin/true")
    until(lambda: os.listdir("db/.polite/queue"))
    let_go("job")
    finish(admin)
    finish(visitor)


@case
def a_stalled_log_keeps_no_reader_out():
    reading, writing = stalled_pipe(room=100)  # This is enough to announce the attempt.
    admin = start("maintain", "db", "--", "touch", "done", stderr=writing)
    os.close(writing)
    until(lambda: is_locked() or os.path.exists("done"))
    run("read", "db", "-k", "check", "--", "true")
    with open(reading) as log:
        messages = log.read()
    assert messages.count("got the lock") == 1 and messages.index("got the lock") < messages.index("is over")
    finish(admin)


@case
def a_log_that_is_not_stalled_gets_each_line_in_its_turn():
    with open("log", "w") as log:
        finish(start("maintain", "db", "--", "sh", "-c", "echo working >&2", stderr=log))
    for messages in [open("log").read(), run("maintain", "db", "--", "sh", "-c", "echo working >&2")[1]]:
        closing, got_lock, working, over = messages.splitlines()
        assert "closing the gate" in closing and "got the lock" in got_lock
        assert working == "working" and "maintenance is over" in over
