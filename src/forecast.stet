// Guesses what readers will do from what their kind has done before. A wrong guess can waste an
// attempt or miss a moment, but no rule depends on one.
import ./records { Kind, Reader, Visit }
import ./times { Micros }

const visits_kept_per_kind = 32

// The history of a folder, arranged for quick guesses.
pub type Habits { stays: Map<Text, List<Micros>> }

pub fn Habits.learn(history: [Visit]) -> Habits {
  var stays = Map<Text, List<Micros>>()
  for visit in history.sorted_by(visit => visit.stayed) {
    stays.get_or_insert(visit.kind, []).push(visit.stayed)
  }

  Habits { stays }
}

// The lengths of a kind's past visits, shortest first.
pub fn Habits.stays_of(self, kind: Str) -> [Micros] { @stays.get(kind) else return [] }

pub fn Habits.kinds(self) -> List<Text> { @stays.keys().sorted() }

pub fn Habits.time_left(self, reader: Reader, now: Micros) -> Micros {
  time_left_after(@stays_of(reader.kind), times.between(reader.started, now))
}

// Goes by the median of the visits that lasted longer than this one has so far. So a reader who has
// outlasted the quick visits of its kind is taken for one of the slow ones.
//
// One who has outlasted them all, or is the first of its kind, is expected to overstay by as much
// again. That gives it the benefit of the doubt at first, and less and less afterward.
fn time_left_after(sorted_stays: [Micros], elapsed: Micros) -> Micros {
  longer = sorted_stays.filter(stayed => stayed > elapsed)
  if not longer.is_empty() { return longer[longer.size / 2] - elapsed }
  times.between(sorted_stays.last() else 0, elapsed)
}

// Returns the visits of this kind that are too old to keep. Any that seem to be in the future are
// from before the date was set back, and go first, or they would crowd out every new one.
pub fn outdated(history: [Visit], kind: Kind, date: Micros) -> List<Visit> {
  newest_first = history
    .filter(visit => visit.kind == kind)
    .sorted_by(visit => (visit.left_on > date, -visit.left_on))
  copy newest_first[min(visits_kept_per_kind, newest_first.size)..]
}
