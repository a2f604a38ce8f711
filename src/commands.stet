// A command that's to be run, and what can come of it.
import exec
import json { Json }
import system
import unix

pub type Words = List<Text> where it.size > 0, "a command is needed after --"
pub type Ending = exited(u8) | killed(unix.SignalKind)
pub data CannotRun { program: Text, reason: system.FsError }

pub Ending is Json

// These are the codes that a shell gives.
pub fn CannotRun.exit_code(self) -> u8 {
  if @reason is :missing { 127 } else { 126 }
}

pub fn ending_of(result: exec.StopResult) -> Ending? {
  match result {
    :exited(code) => :exited(u8(code))
    :killed(number) => killed_by(number)
    :gone => panic("nothing else waits for the command")
    :timed_out => none
  }
}

pub fn killed_by(number: Int) -> Ending {
  if unix.SignalKind.of_number(number) is some(kind) { return :killed(kind) }
  :exited(u8(128 + number))
}
