// What /proc says about other processes. One may end at any moment, or be hidden from this user, so
// any that can't be read is taken not to be there.
import io
import unix
import ./records { Reader, Ticket }

// Counted from the state. While a process is stopped, this holds the signal that stopped it.
const exit_code_field = 49

data Details { parent: Int, has_ended: Bool, has_terminal: Bool, stopped_by: Int? }

// The fields of /proc/PID/stat come after the program's name, which may have anything in it.
fn Details.parse(stat: [u8]) -> Details? {
  fields = (try stat.cut_last(')').1).words().list()
  [state, parent, _, _, terminal, ..] = fields else return none
  stopped_by = if state == "T".bytes { fields.get(exit_code_field)?.to_int() } else { none }
  Details {
    parent: try parent.to_int(),
    has_ended: state == "Z".bytes or state == "X".bytes,
    has_terminal: terminal != "0".bytes,
    stopped_by,
  }
}

fn details_of(pid: Int) -> Details? {
  Details.parse(io.read("/proc/{pid}/stat") catch _ { return none })
}

fn all_pids() -> List<Int> { numbers_in("/proc") }
pub fn our_descriptors() -> List<Int> { numbers_in("/proc/self/fd") }

fn numbers_in(folder: Path) -> List<Int> {
  names = io.list_names(folder) catch _ { return [] }
  names.filter_map(name => name.to_int())
}

// Its parent, that one's parent, and so on.
fn ancestors_of(pid: Int) -> List<Int> {
  var ancestors = List<Int>()
  while details_of(ancestors.last() else pid) is some(details)
      and not ancestors.has(details.parent) {
    ancestors.push(details.parent)
  }

  ancestors
}

// A process ID from a record may be another container's, so this also looks at what that one runs.
pub fn is_under_administrator(pid: Int) -> Bool {
  if not ancestors_of(Process.pid()).has(pid) { return false }
  words = io.read("/proc/{pid}/cmdline") catch _ { return false }
  words.split(0).get(1) == "maintain".bytes
}

// A process by which to find a reader. That's the one in its record, unless that has been killed
// and some other still has the descriptor for its ticket.
pub fn pid_of(reader: Reader) -> Int {
  if details_of(reader.pid)?.has_ended == false { return reader.pid }
  holders = all_pids().filter(pid => holds(pid, reader.ticket))
  topmost =
    holders.first_where(pid => details_of(pid) is some(details) and not holders.has(details.parent))
  topmost else reader.pid
}

// A descriptor's fdinfo has a line for each of its locks, which ends with their first and last
// byte.
fn holds(pid: Int, ticket: Ticket) -> Bool {
  numbers_in("/proc/{pid}/fdinfo").any(number => {
    details = io.read("/proc/{pid}/fdinfo/{number}") catch _ { return false }
    details.contains(" {ticket} {ticket}\n")
  })
}

pub fn is_terminal_stop(signal: Int) -> Bool {
  unix.SignalKind.of_number(signal) is some(:ttin | :ttou)
}

// Whether any process below this one has been stopped for using the terminal.
pub fn any_wants_terminal() -> Bool {
  ours = Process.pid()
  if details_of(ours)?.has_terminal != true { return false }
  all_pids().any(pid => {
    some(signal) = details_of(pid)?.stopped_by else return false
    is_terminal_stop(signal) and ancestors_of(pid).has(ours)
  })
}

expect Details.parse("7 (a) T (c) S 5 7 7 0")
  == Details { parent: 5, has_ended: false, has_terminal: false, stopped_by: none }

expect ["Z", "X"].all(state => Details.parse("7 (a) {state} 5 7 7 0")?.has_ended == true)
