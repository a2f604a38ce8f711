// A job may replace the folder, or put other records over its own. The allowance belongs to
// whatever is at the folder's path, so the records that are there after a job take over the
// charges.
import ./gate
import ./ledger { Ledger, Turn }
import ./records { Charge, Closure }
import ./times

// `known` are the charges of the old records, `books`. They include the one for `closure`, unless
// that failed, as when the job removed them. It then goes by any copy of its queue.
pub fn hand_over(folder: Path, books: Ledger, turn: Turn, closure: Closure, known: [Charge]) {
  heir = Ledger.open(folder)
  is_elsewhere = not heir.has_same_home(books)

  // Whoever has the turn there may keep it for a whole job, so this goes ahead without it.
  _heirs_turn = if is_elsewhere { heir.try_turn() } else { none }

  var owed = copy known
  if not owed.any(charge => charge.ticket == closure.ticket) {
    owed.push(gate.charge(closure, heir.arrivals(closure), times.now()))
  }

  // Every attempt on the old records has ended, so a copy of one mustn't be taken for a killed one.
  stamp = heir.stamp()
  for found in heir.closures() {
    if is_elsewhere and found.stamp == stamp { continue }
    if owed.first_where(charge => charge.ticket == found.ticket) is some(charge) {
      heir.open_gate(turn, found, charge)
    } else {
      heir.remove_closure(turn, found)
    }
  }

  charge_once(heir, turn, owed)
}

// The records may have some of these already, or another administrator's guess at one, if it found
// a copy of that attempt first.
fn charge_once(books: Ledger, turn: Turn, owed: [Charge]) {
  // Each one is there afterward.
  claim if succeeds {
    last Ledger.charges returned found and every charge in owed {
      found.has(charge) or Ledger.add_charge(_, _, charge) returned _
    }
  }

  // Nothing else is added, and all that's removed is another charge for one of the same attempts.
  claim before Ledger.add_charge(_, _, added) { owed.has(added) }
  claim before Ledger.remove_charge(_, _, removed) {
    not owed.has(removed) and owed.any(charge => charge.ticket == removed.ticket)
  }

  found = books.charges()
  present = Set.of(found)
  for charge in owed {
    if not present.has(charge) { books.add_charge(turn, charge) }
  }

  wanted = Set.of(owed)
  tickets = Set.of(owed.map(charge => charge.ticket))
  for charge in found {
    if tickets.has(charge.ticket) and not wanted.has(charge) { books.remove_charge(turn, charge) }
  }
}
