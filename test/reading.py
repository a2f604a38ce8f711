#!/usr/bin/env python3
"""The wrapper leaves a reader's command as it would be without it, but holds the lock for it."""
import signal
from harness import *


@case
def arguments_streams_and_exit_code_pass_through():
    script = 'cat; printf "%s|" "$@"; echo oops >&2; exit 7'
    reader = start("read", "db", "-k", "report", "--", "sh", "-c", script, "sh", "", "-n", "a b", stdin=subprocess.PIPE)
    assert reader.communicate("in|") == ("in||-n|a b|", "oops\n")
    assert reader.returncode == 7
    assert not is_locked()


@case
def odd_arguments_and_errors_pass_through_the_keeper():
    run("read", "db", "-k", "report", "--", "sh", "-c", 'printf "%s|" "$@" > out', "sh", "--", "--help", b"\xff")
    assert open("out", "rb").read() == b"--|--help|\xff|"
    assert "can't run nothing:" in run("read", "db", "-k", "report", "--", "nothing", code=127)[1]


@case
def a_request_to_stop_reaches_the_command():
    reader = start("read", "db", "-k", "report", *staying("report"))
    await_begun("report")
    reader.terminate()
    finish(reader, 128 + signal.SIGTERM)


@case
def the_wrapper_passes_on_hup_usr1_and_usr2():
    for name in ["HUP", "USR1", "USR2"]:
        reader = start("read", "db", "-k", "report", "--", "sh", "-c", f"trap 'exit 9' {name}; {STAY}", name,
                       preexec_fn=heed_hangups)
        await_begun(name)
        reader.send_signal(signal.Signals["SIG" + name])
        finish(reader, 9)


@case
def ctrl_c_ends_the_wrapper_as_it_ends_the_command():
    reader = start("read", "db", "-k", "report", *staying("report"), start_new_session=True,
                   preexec_fn=lambda: signal.signal(signal.SIGINT, signal.SIG_DFL))
    await_begun("report")
    os.killpg(reader.pid, signal.SIGINT)
    finish(reader, -signal.SIGINT)


@case
def a_supervisors_interrupt_reaches_the_command():
    reader = start("read", "db", "-k", "report", *staying("report"),
                   preexec_fn=lambda: signal.signal(signal.SIGINT, signal.SIG_DFL))
    await_begun("report")
    reader.send_signal(signal.SIGINT)
    finish(reader, -signal.SIGINT)


@case
def a_reader_can_use_the_terminal_and_gets_ctrl_c_once():
    script = 'trap "echo interrupted" INT; read line; echo "$line"; ' + STAY
    keyboard, reader = start_at_terminal("read", "db", "-k", "report", "--", "sh", "-c", script, "report")
    os.write(keyboard, b"typed\n")
    await_begun("report")
    os.write(keyboard, b"\x03")
    assert [reader.stdout.readline(), reader.stdout.readline()] == ["typed\n", "interrupted\n"]
    let_go("report")
    assert reader.stdout.read() == ""
    finish(reader)


@case
def the_lock_and_the_record_outlast_a_killed_wrapper():
    reader = start("read", "db", "-k", "report", *staying("report"))
    keeper = keeper_of(await_begun("report"))
    reader.kill()
    reader.wait()
    assert is_locked() and f"report (pid {keeper}," in run("status", "db")[0]
    let_go("report")
    until(lambda: not is_locked())
    run("maintain", "db", "--", "true")
    assert os.listdir("db/.polite/readers") == []


def start_reader_that_closes_its_descriptors():
    return start("read", "db", "-k", "report", "--", "bash", "-c", CLOSE_LENT + STAY, "report")


def check_protected_until_it_ends(pid):
    assert is_locked() and f"report (pid {pid}," in run("status", "db")[0]
    run("maintain", "db", "--patience", "0s", "--", "true", code=75)
    let_go("report")
    until(lambda: not is_locked())
    run("maintain", "db", "--", "true")


@case
def a_command_that_closes_its_descriptors_is_protected_after_its_wrapper_is_killed():
    reader = start_reader_that_closes_its_descriptors()
    keeper = keeper_of(await_begun("report"))
    reader.kill()
    reader.wait()
    check_protected_until_it_ends(keeper)


def kill_keeper(reader):
    command = await_begun("report")
    kill_and_wait(keeper_of(command))
    assert parent_of(command) == reader.pid


@case
def the_wrapper_stands_in_for_a_killed_keeper():
    reader = start_reader_that_closes_its_descriptors()
    kill_keeper(reader)
    check_protected_until_it_ends(reader.pid)
    finish(reader, 128 + signal.SIGKILL)


@case
def a_request_to_stop_reaches_a_command_whose_keeper_was_killed():
    reader = start_reader_that_closes_its_descriptors()
    kill_keeper(reader)
    reader.terminate()
    until(lambda: not is_locked())
    finish(reader, 128 + signal.SIGKILL)


@case
def a_request_to_stop_reaches_a_command_before_its_wrapper_knows_that_the_keeper_was_killed():
    reader = start_reader_that_closes_its_descriptors()
    await_begun("report")
    reader.send_signal(signal.SIGSTOP)
    try:
        kill_keeper(reader)
        reader.terminate()
    finally:
        reader.send_signal(signal.SIGCONT)
    until(lambda: not is_locked())
    finish(reader, 128 + signal.SIGKILL)


@case
def the_wrapper_does_not_wait_for_the_filter_on_its_own_output():
    reader = start_with_filter("read", "db", "-k", "report", *staying("report"))
    kill_keeper(reader)
    let_go("report")
    until(lambda: not is_locked())
    finish(reader, 128 + signal.SIGKILL)


@case
def orphans_of_a_long_reader_do_not_pile_up():
    reader = start("read", "db", "-k", "report", "--", "sh", "-c", '(sh -c "$0" orphan &); sh -c "$0" report', STAY)
    orphan = await_begun("orphan")
    await_begun("report")
    let_go("orphan")
    until(lambda: not os.path.exists(f"/proc/{orphan}"))
    let_go("report")
    finish(reader)


@case
def a_process_that_a_reader_leaves_running_is_still_that_reader():
    reader = start("read", "db", "-k", "report", "--", "sh", "-c", 'sh -c "$0" rest &', STAY)
    assert reader.wait() == 0
    assert is_locked()
    check_listed("db", await_begun("rest"))
    let_go("rest")
    until(lambda: not is_locked())


@case
def a_command_is_listed_even_if_its_wrapper_and_its_keeper_are_killed():
    reader = start("read", "db", "-k", "report", *staying("report"))
    command = await_begun("report")
    kill_and_wait(reader.pid)
    kill_and_wait(keeper_of(command))
    assert is_locked()
    check_listed("db", command)
    let_go("report")
    until(lambda: not is_locked())
