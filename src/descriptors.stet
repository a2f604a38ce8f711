// Finds numbers for the descriptors that a command is lent, among those that this program
// inherited. The inherited ones may be the user's, or the locks of a polite that's around this one.
//
// A child can only be given one unbroken run of descriptors, and loses every one below that run. So
// the run starts under the lowest that was inherited, and includes any that are in its way.
import exec
import net
import system
import ./processes

const first_number = 3  // Those before it are the standard streams.
const usual_number = 100
const longest_run = 64  // This is the library's limit.

// Scripts redirect the numbers below this, as with `exec 3<file`, which would close ours. So a run
// that starts among them repeats ours until it gets here.
const first_quiet_number = 20

// The library can't put a folder or a device in a run, so one of those is `fixed`.
type Inherited = nothing | passable(net.Conn) | fixed

// This has to be kept until the command has ended, since dropping it closes what was inherited.
pub type Run { pub readonly first: Int, pub readonly ids: List<net.ConnId>, found: List<Inherited> }

// `spare` is a number whose descriptor is for this program alone. If `Run.passing` chose it, then
// it's in this run or under it, so the command doesn't get it.
pub fn Run.lending(lent: [net.ConnId], spare: Int? = none) -> Run {
  require not lent.is_empty()

  Run.placing(lent, spare, first_quiet_number)
}

// Gives another copy of this program just one descriptor, and returns the number that it has there.
pub fn Run.passing(id: net.ConnId) -> (Run, Int) {
  run = Run.placing([id], none, first_number)
  number = run.first + run.ids.size - 1
  (run, number)
}

fn Run.placing(lent: [net.ConnId], spare: Int?, repeat_until: Int) -> Run {
  require not lent.is_empty()

  found = List.filled_by(usual_number + lent.size - first_number, i => {
    number = first_number + i
    if number == spare { Inherited.nothing } else { inherited(number) }
  })

  lowest = found.find_where(each => each is not :nothing) else found.size
  start = max(lowest - lent.size, 0)

  var ids = List<net.ConnId>(), placed = 0
  for at in start..found.size {
    unplaced = lent.size - placed
    if unplaced <= 0 and (first_number + at >= repeat_until or found[at] is :fixed) { break }

    if found[at] is :passable(descriptor) and ids.size + unplaced < longest_run {
      ids.push(descriptor.id())
    } else {
      // This only replaces an inherited descriptor if there's no other way to lend ours.
      ids.push(lent[placed % lent.size])
      placed += 1
    }
  }

  Run { first: first_number + start, ids, found }
}

pub fn claim_inherited(number: Int) -> net.Conn? {
  :passable(descriptor) = take inherited(number) else return none
  descriptor
}

// Closes the standard streams and the other inherited descriptors, apart from `spare` and any that
// are `fixed`, so that nobody waits for this program to let go of a pipe.
pub fn close_inherited(spare: Int) {
  for stream in [exec.Stream.input, :output, :error] {
    if Exec.standard_stream(stream) is :ok(id) { Net.close(id) }
  }

  for number in processes.our_descriptors() {
    if number >= first_number and number != spare { _ = inherited(number) }
  }
}

fn inherited(number: Int) -> Inherited {
  match Exec.inherited(system.any_setting("{number}")) {
    :ok(descriptor) => :passable(descriptor)
    :failed(:closed) => :nothing
    :failed(_) => :fixed
  }
}
