// What /proc says about other processes. One may end at any moment, or be hidden from this user, so
// any that can't be read is taken not to be there.
import io
import unix

data Details { parent: Int }

// The fields of /proc/PID/stat come after the program's name, which may have anything in it.
fn Details.parse(stat: [u8]) -> Details? {
  fields = (try stat.cut_last(')').1).words().list()
  Details { parent: try (try fields.get(1)).to_int() }
}

fn details_of(pid: Int) -> Details? {
  Details.parse(io.read("/proc/{pid}/stat") catch _ { return none })
}

// Its parent, that one's parent, and so on.
fn ancestors_of(pid: Int) -> List<Int> {
  var ancestors = List<Int>()
  while details_of(ancestors.last() else pid) is some(details)
      and not ancestors.has(details.parent) {
    ancestors.push(details.parent)
  }

  ancestors
}

// A process ID from a record may be another container's, so this also looks at what that one runs.
pub fn is_under_administrator(pid: Int) -> Bool {
  if not ancestors_of(Process.pid()).has(pid) { return false }
  words = io.read("/proc/{pid}/cmdline") catch _ { return false }
  words.split(0).get(1) == "maintain".bytes
}

expect Details.parse("7 (a) b (c) S 5 7 7 0") == Details { parent: 5 }
