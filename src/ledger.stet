// The records of one data folder, which are kept in its .polite folder.
//
// They only make everyone polite, and safety rests on folder_lock alone. So only the policy is
// synced: a power cut ends every reader and every attempt anyway.
import exec
import file_details { Opened, metadata_of }
import io
import json
import net
import system
import ./allowance { Policy, SettingMs }
import ./records {
  Arrival, Charge, Closure, Departure, Event, JobRun, Reader, Reason, Sequel, Ticket, Visit,
}
import ./times { Micros }

// Each of these is a folder of records of one type, except that the queue also has the sequels, and
// the charges also have the jobs' runs.
type Shelf = readers | history | gate | queue | charges

pub data BadPolicy { file: Text, why: json.Error }

pub type Ledger { home: io.Folder, tickets: io.File }

// Readers may write there, so it's used through an io.Folder, which follows no link.
fn open_home(folder: Path) -> io.Folder { io.Folder.open_to_edit(folder).subfolder(".polite") }

// Keeps any records that are there.
pub fn Ledger.create(folder: Path) -> Ledger {
  io.Folder.open_to_edit(folder).make_folders(".polite")
  home = open_home(folder)
  for shelf in Shelf.all { home.make_folders(shelf.name) }
  _ = home.open_to_write("tickets")
  Ledger.open(folder)
}

pub fn Ledger.open(folder: Path) -> Ledger {
  home = open_home(folder)
  tickets = home.open("tickets")
  Ledger { home, tickets }
}

// Maintenance may have replaced the folder, or its records, since these were opened.
pub fn Ledger.is_current(self, folder: Path) -> Bool {
  current = Ledger.open(folder)
  @has_same_home(current) and metadata_of(@tickets).is_same_file(metadata_of(current.tickets))
}

pub fn Ledger.has_same_home(self, other: Ledger) -> Bool {
  metadata_of(@home).is_same_file(metadata_of(other.home))
}

// Tells these records from any copy of them. Nothing writes to the tickets file, and no copy can
// keep its time of change.
pub fn Ledger.stamp(self) -> Int {
  metadata_of(@tickets).changed.moment().micros().floor_mod(times.longest)
}

pub fn Ledger.policy(self) -> Policy {
  saved = @home.read("policy.json") catch io.Error { reason: :missing, .. } { return Policy {} }
  @decode_policy(saved)
}

fn Ledger.decode_policy(self, saved: [u8]) -> Policy {
  json.decode_saved<Policy>(saved) catch why {
    fail BadPolicy { file: @home.name_of("policy.json"), why }
  }
}

// Keeps whichever setting isn't given, even if someone else is changing it. Returns the new policy.
pub fn Ledger.change_policy(
  self,
  folder: Path,
  allowance: SettingMs?,
  window: SettingMs?,
) -> Policy {
  var policy = Policy {}
  io.update("{folder}/.polite/policy.json", had => {
    before = if had is some(saved) { @decode_policy(saved) } else { Policy {} }
    policy = Policy {
      allowance_ms: allowance else before.allowance_ms,
      window_ms: window else before.window_ms,
    }

    json.encode(policy).into_bytes()
  })

  policy
}

// A ticket is a lock on one byte of the tickets file. The kernel releases it when its last holder
// ends, however that happens, and unlike a process ID it's never reused.
pub type Held { pub readonly ticket: Ticket, file: io.File }

pub fn Ledger.take_ticket(self) -> Held {
  held = Held { ticket: Random.below(1 << 53), file: @home.open("tickets") }
  lock_byte(held.file, held.ticket)
  held
}

fn lock_byte(file: io.File, at: Int) {
  if Disk.lock(file.handle, at, 1, :shared) is :failed(reason) { fail file.error(reason) }
}

// Returns a descriptor for a child, who then holds the ticket too.
pub fn Held.lend(self) -> net.Conn {
  match Exec.from_file(@file.handle, 0) {
    :ok(descriptor) => descriptor
    :failed(reason) => fail @file.error(reason)
  }
}

pub fn Ledger.is_held(self, ticket: Ticket) -> Bool { @is_byte_locked(ticket) }

// An attempt tells its readers how far it has got by locking other bytes, past all the tickets.
pub type Stage = job_begun | reopened

pub fn Ledger.announce(self, closure: Closure, stage: Stage) {
  lock_byte(@tickets, byte_for(closure, stage))
}

pub fn Ledger.has_reached(self, closure: Closure, stage: Stage) -> Bool {
  @is_byte_locked(byte_for(closure, stage))
}

fn byte_for(closure: Closure, stage: Stage) -> Int { ((Int(stage) + 1) << 54) + closure.ticket }

fn Ledger.is_byte_locked(self, at: Int) -> Bool {
  match Disk.is_locked(@tickets.handle, at, 1) {
    :locked => true
    :unlocked => false
    :failed(reason) => fail @tickets.error(reason)
  }
}

fn Ledger.list<T: Owned>(self, shelf: Shelf, parse: fn(Str) -> T?) -> List<T> {
  @home.list_names(shelf.name).filter_map(name => parse(name))
}

fn Ledger.add(self, shelf: Shelf, name: Str) {
  _ = @home.create_new("{shelf.name}/{name}", replacing: none)
}

fn Ledger.remove(self, shelf: Shelf, name: Str) {
  @home.remove("{shelf.name}/{name}", durable: false)
}

// The readers who are still running, oldest first. Each goes by its wrapper's record while that's
// running, and then by its keeper's.
pub fn Ledger.readers(self) -> List<Reader> {
  var running = List<Reader>()
  for reader in @list(:readers, Reader.parse) {
    if @is_held(reader.ticket) { running.push(reader) }
  }

  tickets = Set.of(running.map(reader => reader.ticket))
  running.retain(reader => not (reader.wrapper is some(ticket) and tickets.has(ticket)))
  running.sorted_by(reader => reader.started)
}

// The caller has to hold the reader's ticket already.
pub fn Ledger.add_reader(self, reader: Reader) { @add(:readers, reader.name()) }

// Keeps the record if a process that the reader started still holds its ticket.
pub fn Ledger.remove_if_gone(self, reader: Reader) {
  if not @is_held(reader.ticket) { @remove(:readers, reader.name()) }
}

// Removes the records of readers whose wrapper or keeper was killed.
pub fn Ledger.remove_gone_readers(self) {
  for reader in @list(:readers, Reader.parse) { @remove_if_gone(reader) }
}

pub fn Ledger.history(self) -> List<Visit> { @list(:history, Visit.parse) }
pub fn Ledger.add_visit(self, visit: Visit) { @add(:history, visit.name()) }
pub fn Ledger.remove_visit(self, visit: Visit) { @remove(:history, visit.name()) }

// Administrators take turns, and it takes a turn to work the gate. After a job that replaced the
// records, the turn in the old ones will do (see handover.hand_over).
pub type Turn { lock: io.Lock }

// Waits long enough for someone who is only looking, but not for an attempt.
pub fn Ledger.try_turn(self) -> Turn? {
  lock = @home.lock(100ms) catch io.Error { reason: :busy, .. } { return none }
  Turn { lock }
}

pub fn Ledger.closures(self) -> List<Closure> { @list(:gate, Closure.parse) }

// The attempt that's under way. A record whose administrator is dead holds nobody back.
pub fn Ledger.live_closure(self) -> Closure? {
  claim if succeeds {
    last Ledger.closures returned listed and match result {
      some(live) =>
        listed.has(live) and last Ledger.is_held(_, asked) returned true and asked == live.ticket
      none => every closure in listed { Ledger.is_held(_, closure.ticket) returned false }
    }
  }

  for closure in @closures() {
    if @is_held(closure.ticket) { return closure }
  }

  none
}

pub fn Ledger.close_gate(self, _turn: Turn, closure: Closure) { @add(:gate, closure.name()) }

// One rename both removes the closure and adds the charge, so an attempt is charged once, wherever
// it's killed.
pub fn Ledger.open_gate(self, _turn: Turn, closure: Closure, charge: Charge) {
  from = "{Shelf.gate.name}/{closure.name()}"
  @home.rename(from, "{Shelf.charges.name}/{charge.name()}", durable: false)
  for arrival in @list(:queue, Arrival.parse) { @remove(:queue, arrival.name()) }
  for sequel in @list(:queue, Sequel.parse) { @remove(:queue, sequel.name()) }
}

pub fn Ledger.remove_closure(self, _turn: Turn, closure: Closure) { @remove(:gate, closure.name()) }

fn arrive(closure: Closure) -> Arrival {
  Arrival { attempt_ticket: closure.ticket, nonce: Random.below(1 << 53), at: times.now() }
}

pub fn Ledger.join_queue(self, closure: Closure) -> Arrival {
  arrival = arrive(closure)
  @add(:queue, arrival.name())
  arrival
}

fn departed(arrival: Arrival, at: Micros, reason: Reason) -> Arrival {
  Arrival { ..arrival, departure: Departure { at, reason } }
}

// For a reader who gives up.
pub fn Ledger.leave_queue(self, arrival: Arrival) {
  @add(:queue, departed(arrival, times.now(), :gave_up).name())
}

// For a reader who got in while the attempt was still alive.
pub fn Ledger.pass_queue(self, closure: Closure, arrival: Arrival) {
  name = departed(arrival, times.now(), :got_in).name()
  @add(:queue, name)

  // The attempt may just have ended, and cleared its queue.
  if not @closures().has(closure) { @remove(:queue, name) }
}

// Joins and leaves in one step, so that no job is abandoned for want of room for this reader.
pub fn Ledger.decline_queue(self, closure: Closure) {
  arrival = arrive(closure)
  @add(:queue, departed(arrival, arrival.at, :gave_up).name())
}

// Each reader who joined this attempt's queue. One who has left has a second record, which stands
// in for its first. That's not done by a rename, since a listing that's under way could miss both
// names.
pub fn Ledger.arrivals(self, closure: Closure) -> List<Arrival> {
  claim if succeeds {
    last Ledger.list<Arrival> returned queue
      and result
        == queue.filter(each => each.attempt_ticket == closure.ticket and is_latest(each, queue))
  }

  queue = @list(:queue, Arrival.parse)
  gone = Set.of(queue.filter(each => each.departure is not none).map(each => each.nonce))
  prove every each in queue {
    (each.departure is not none or not gone.has(each.nonce)) == is_latest(each, queue)
  }

  queue.filter(
    each => each.attempt_ticket == closure.ticket
      and (each.departure is not none or not gone.has(each.nonce))
  )
}

spec fn is_latest(record: Arrival, queue: [Arrival]) -> Bool {
  record.departure is not none
    or not queue.any(other => other.nonce == record.nonce and other.departure is not none)
}

fn Ledger.times_of(self, closure: Closure, event: Event) -> List<Micros> {
  @list(:queue, Sequel.parse)
    .filter(each => each.attempt_ticket == closure.ticket and each.event == event)
    .map(each => each.at)
}

// Two readers may get in at the same moment.
fn Ledger.add_sequel(self, closure: Closure, event: Event, at: Micros) {
  sequel = Sequel { event, attempt_ticket: closure.ticket, at }
  @add(:queue, sequel.name()) catch io.Error { reason: :exists, .. } {}
}

// When readers found this killed attempt over, by getting in. The earliest is when it ended.
pub fn Ledger.end_times(self, closure: Closure) -> List<Micros> { @times_of(closure, :ended) }
pub fn Ledger.mark_ended(self, closure: Closure, at: Micros) { @add_sequel(closure, :ended, at) }

pub fn Ledger.was_reported(self, closure: Closure) -> Bool {
  not @times_of(closure, :reported).is_empty()
}

pub fn Ledger.mark_reported(self, _turn: Turn, closure: Closure) {
  @add_sequel(closure, :reported, times.now())
}

pub fn Ledger.charges(self) -> List<Charge> { @list(:charges, Charge.parse) }
pub fn Ledger.add_charge(self, _turn: Turn, charge: Charge) { @add(:charges, charge.name()) }
pub fn Ledger.remove_charge(self, _turn: Turn, charge: Charge) { @remove(:charges, charge.name()) }

// Runs are kept with the charges, since every administrator can write there, whenever the folder
// was prepared.
pub fn Ledger.runs(self) -> List<JobRun> { @list(:charges, JobRun.parse) }
pub fn Ledger.add_run(self, run: JobRun) { @add(:charges, run.name()) }
pub fn Ledger.remove_run(self, run: JobRun) { @remove(:charges, run.name()) }
