// Guesses what readers will do, from their kinds' past visits and the recent traffic. A wrong guess
// can waste an attempt or miss a moment, but no rule depends on one.
import ./records { Kind, Reader, Visit }
import ./times { Micros }

const visits_kept_per_kind = 32
const traffic_window: Micros = 60_000_000

// Traffic is measured over the latest arrivals: this many at most, and at least if there are
// enough.
const largest_sample = 32
const smallest_sample = 8

// The history of a folder, arranged for quick guesses.
pub type Habits { stays: Map<Text, List<Micros>> }

pub fn Habits.learn(history: [Visit]) -> Habits {
  var stays = Map<Text, List<Micros>>()
  for visit in history.sorted_by(visit => -visit.left_on) {
    edit of_kind = stays.get_or_insert(visit.kind, [])
    if of_kind.size < visits_kept_per_kind { of_kind.push(visit.stayed) }
  }

  for _, edit of_kind in stays { of_kind.sort() }
  Habits { stays }
}

// The lengths of a kind's past visits, shortest first.
pub fn Habits.stays_of(self, kind: Str) -> [Micros] { @stays.get(kind) else return [] }

pub fn Habits.kinds(self) -> List<Text> { @stays.keys().sorted() }

pub fn Habits.time_left(self, reader: Reader, now: Micros) -> Micros {
  time_left_after(@stays_of(reader.kind), times.between(reader.started, now))
}

// Adds a margin for a kind that's long or little known: a quarter of its stay, divided by the
// number of its visits. Closing the gate a little too early spends the allowance, and so also loses
// the sure moment that comes when the reader does leave.
fn Habits.safe_time_left(self, reader: Reader, now: Micros) -> Micros {
  left = @time_left(reader, now)
  visits = @stays_of(reader.kind).size
  if visits == 0 { return left }
  min(left + (times.between(reader.started, now) + left) / (4 * visits), times.longest)
}

// Goes by the median of the visits that lasted longer than this one has so far. So a reader who has
// outlasted the quick visits of its kind is taken for one of the slow ones.
//
// One who has outlasted them all, or is the first of its kind, is expected to overstay by as much
// again. That gives it the benefit of the doubt at first, and less and less afterward.
fn time_left_after(sorted_stays: [Micros], elapsed: Micros) -> Micros {
  longer = sorted_stays.filter(stayed => stayed > elapsed)
  if not longer.is_empty() { return longer[longer.size / 2] - elapsed }
  times.between(sorted_stays.last() else 0, elapsed)
}

// What would happen if the gate closed now: who would leave last, how soon, and how much waiting
// the readers who came meanwhile would add up. That includes the job, if its length is known.
pub data Outlook { slowest: Reader?, clears_in: Micros, cost: Micros, job_length: Micros? = none }
  where slowest is not none or clears_in == 0

pub fn outlook(
  readers: [Reader],
  history: [Visit],
  now: Micros,
  date: Micros,
  job_length: Micros? = none,
) -> Outlook {
  habits = Habits.learn(history)
  slowest = copy readers.max_by(reader => habits.safe_time_left(reader, now))
  clears_in = if slowest is some(reader) { habits.safe_time_left(reader, now) } else { 0 }

  // Those who arrive while the gate is closed wait for half of that time, on average.
  closed_for = F64(clears_in + (job_length else 0))
  queued = arrival_rate(readers, history, now, date) * closed_for
  cost = (queued * closed_for / 2.0).round().to_int_clamped(0, times.longest)
  Outlook { slowest, clears_in, cost, job_length }
}

// Readers per microsecond, of late, going only by when they came. It's the highest that any sample
// gives, so that one who came long before doesn't hide a busy spell.
fn arrival_rate(readers: [Reader], history: [Visit], now: Micros, date: Micros) -> F64 {
  // A reader that left processes behind has a visit already.
  visited = Set.of(history.map(visit => visit.ticket))
  inside = readers.filter(reader => not visited.has(reader.wrapper else reader.ticket))
  ages = inside.map(reader => now - reader.started) + history.map(visit => date - came_on(visit))
  recent = ages.filter(age => 0 < age <= traffic_window).sorted()

  var rate = 0.0
  for newer, span in recent.first_items(largest_sample) {
    if newer + 1 >= min(smallest_sample, recent.size) { rate = max(rate, F64(newer) / F64(span)) }
  }

  rate
}

fn came_on(visit: Visit) -> Int { visit.left_on - visit.stayed }

// Returns the visits of this kind that are too old to keep. Its habits need the last to have left,
// and the traffic needs the last to have come. Any that seem to be in the future are from before
// the date was set back, and go first, or they would crowd out every new one.
pub fn outdated(history: [Visit], kind: Kind, date: Micros) -> List<Visit> {
  last_left = history
    .filter(visit => visit.kind == kind)
    .sorted_by(visit => (visit.left_on > date, -visit.left_on))
  last_came = last_left.sorted_by(visit => (visit.left_on > date, -came_on(visit)))
  last_left[min(visits_kept_per_kind, last_left.size)..].filter(
    visit => not last_came.first_items(largest_sample).has(visit)
  )
}
