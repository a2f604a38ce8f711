// Finds numbers for the descriptors that a command is lent, among those that this program
// inherited. The inherited ones may be the user's, or the locks of a polite that's around this one.
//
// A child can only be given one unbroken run of descriptors, and loses every one below that run. So
// the run starts under the lowest that was inherited, and includes any that are in its way.
import exec
import net
import system

const first_number = 3  // Those before it are the standard streams.
const usual_number = 100
const longest_run = 64  // This is the library's limit.

// Scripts redirect the numbers below this, as with `exec 3<file`, which would close ours. So a run
// that starts among them repeats ours until it gets here.
const first_quiet_number = 20

// The library can't put a folder or a device in a run, so one of those is `fixed`.
type Inherited = nothing | passable(net.Conn) | fixed

// This has to be kept until the command has ended, since dropping it closes what was inherited.
pub type Run { pub readonly first: Int, pub readonly ids: List<net.ConnId>, found: List<Inherited> }

pub fn Run.empty() -> Run { Run { first: first_number, ids: [], found: [] } }

pub fn Run.lending(lent: [net.ConnId]) -> Run {
  require not lent.is_empty()

  found = List.filled_by(usual_number + lent.size - first_number, i => inherited(first_number + i))
  lowest = found.find_where(each => each is not :nothing) else found.size
  start = max(lowest - lent.size, 0)

  var ids = List<net.ConnId>(), placed = 0
  for at in start..found.size {
    unplaced = lent.size - placed
    if unplaced <= 0 and (first_number + at >= first_quiet_number or found[at] is :fixed) { break }

    if found[at] is :passable(descriptor) and ids.size + unplaced < longest_run {
      ids.push(descriptor.id())
    } else {
      // This only replaces an inherited descriptor if there's no other way to lend ours.
      ids.push(lent[placed % lent.size])
      placed += 1
    }
  }

  Run { first: first_number + start, ids, found }
}

fn inherited(number: Int) -> Inherited {
  match Exec.inherited(system.any_setting("{number}")) {
    :ok(descriptor) => :passable(descriptor)
    :failed(:closed) => :nothing
    :failed(_) => :fixed
  }
}
