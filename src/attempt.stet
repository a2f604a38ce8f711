// One attempt: close the gate, wait for the folder to empty, and run maintenance if it does in
// time.
import io
import sockets
import unix
import ./deputy
import ./folder_lock
import ./forecast
import ./gate
import ./handover
import ./jobs { Job }
import ./ledger { Ledger, Turn }
import ./moment { Plan }
import ./notices { Notices }
import ./records { Arrival, Charge, Closure, Reader }
import ./reports
import ./supervisor
import ./timer { Timer }
import ./times { Micros }

const poll_interval: Micros = 5000

pub type Outcome = ran(jobs.Finish) | abandoned(Cause)

pub type Cause =
  | gate_opened  // Its allowance was spent, or its time was up.
  | no_room      // Its queue couldn't also have waited for the job.
  | signal(unix.SignalKind)

// `spoilers` are the readers who were last seen in the folder while the gate was closed.
type Drained = empty(folder_lock.Exclusive) | abandoned(cause: Cause, spoilers: List<Reader>)

// An attempt that has been announced. `earlier` are the folder's charges, which its job may remove.
type Attempt {
  number: Int,
  folder: Path,
  books: read Ledger,
  turn: read Turn,
  closure: Closure,
  earlier: List<Charge>,
}

// Why there's no more need to hold readers back. `took` is how long the job had the lock.
type Ended = ran(jobs.Finish, took: Micros) | abandoned(cause: Cause, spoilers: List<Reader>)

// `quitters` is how many readers gave up, which may be known even if the charge then failed.
type Reopening { bill: Bill, quitters: Int }
type Bill = charged(Charge, arrivals: List<Arrival>) | failed(io.Error)

spec fn has_closed(closure: Closure) -> Bool {
  any Ledger.close_gate(_, _, closed) returned _ { closed == closure }
    or any Ledger.close_gate(_, _, closed) failed _ { closed == closure }
}

// The gate is open afterward even if this fails, since that drops the attempt's ticket.
pub fn run(
  number: Int,
  folder: Path,
  books: Ledger,
  turn: Turn,
  plan: Plan,
  job: Job,
  stops: sockets.SignalQueue,
) -> Outcome {
  claim before Ledger.close_gate(_, _, closure) {
    closure.allowance == plan.allowance and reports.closing called
  }

  // It's this attempt's own closure that's judged, and opened and charged.
  claim Ledger.close_gate.calls.size <= 1
  claim before gate.closed_for(closure, _, _) { has_closed(closure) }
  claim before reopen(_, _, closure) { has_closed(closure) }
  claim reopen called or not Ledger.close_gate called

  claim supervisor.run_maintenance.calls.size <= 1

  // Readers are only told that the job has begun if the lock was won with the gate still closed.
  claim before Ledger.announce(_, closure, stage) {
    has_closed(closure)
      and if stage is :job_begun {
        folder_lock.try_exclusive returned some(_) and last gate.closed_for returned some(_)
      }
  }

  // An abandoned attempt runs nothing, opens the gate, and is reported.
  claim if succeeds and result is :abandoned(_) {
    supervisor.run_maintenance never called
      and Ledger.open_gate returned _
      and reports.abandoned called
  }

  // However it ends, an attempt that was announced has an outcome after that.
  claim after reports.closing(_, _) returned _ {
    reports.abandoned called
      or reports.finished called
      or reports.finished_uncharged called
      or reports.failed called
  }

  // It's also said how many readers gave up, which is no fewer than were counted in its queue.
  claim after reports.closing(_, _) returned _ { reports.quitters called }
  claim before reports.quitters(said_of, count) {
    said_of == number and every gate.quitters(_, _) returned counted { count >= counted }
  }

  // Maintenance only starts if the allowance was still unspent after the lock was won.
  claim before supervisor.run_maintenance(_, _, _, _, _, _) {
    last gate.closed_for returned some(_)
      and after folder_lock.try_exclusive(_) returned _ { gate.closed_for called }
  }

  // Once a job has run, the records that are then at the folder's path are given the charges from
  // before it, and the one for this attempt if that was made.
  claim after supervisor.run_maintenance(_, _, _, _, _, _) returned _ { handover.hand_over called }
  claim before supervisor.run_maintenance(_, _, _, _, _, _) { Ledger.charges returned _ }
  claim before handover.hand_over(path, _, _, closure, known) {
    identical(path, folder)
      and has_closed(closure)
      and Ledger.charges.calls.size == 1
      and last reopen returned reopened
      and any Ledger.charges(_) returned listed {
        match reopened.bill {
          :charged(charge, _) => known == listed + [charge]
          :failed(_) => known == listed
        }
      }
  }

  // A job of known length only starts if its queue still had room for it after the lock was won.
  claim before supervisor.run_maintenance(_, _, _, _, _, _) {
    if plan.job_length is some(length) {
      last gate.has_room(closure, _, judged, _) returned true
        and judged == length
        and has_closed(closure)
        and after folder_lock.try_exclusive(_) returned _ { gate.has_room called }
    }
  }

  // The job is timed against its own limit, from a time that was read after the lock was won.
  claim before supervisor.run_maintenance(_, _, _, timer, _, _) {
    timer.limit == job.limit
      and timer.stopped_at is none
      and last times.now returned now
      and timer.began == now
      and after folder_lock.try_exclusive(_) returned _ { times.now called }
  }

  // Standard error can stall for good, so it's never waited for while readers may be held back.
  claim before Stderr.write(_) { Ledger.close_gate never called or reopen called }

  ticket_lock = books.take_ticket()
  stamp = books.stamp()
  earlier = books.charges()
  reports.closing(number, plan)
  closure = Closure {
    ticket: ticket_lock.ticket,
    pid: deputy.principal() else Process.pid(),
    allowance: plan.allowance,
    reopens_by: times.now() + plan.limit,
    runner: Process.pid(),
    stamp,
  }

  attempt = Attempt { number, folder, books, turn, closure, earlier }
  var notices = Notices.new()
  ended = attempt.hold_readers_back(job, plan.job_length, stops, edit notices) catch e {
    // If this fails too, the next administrator charges the attempt as a killed one.
    reopened = reopen(books, turn, closure)
    notices.catch_up()
    attempt.report_error(reopened.quitters)
    fail e
  }

  match ended {
    :abandoned(cause, spoilers) => {
      attempt.abandon(cause, spoilers)
      :abandoned(cause)
    }
    :ran(finish, took) => {
      quitters = attempt.conclude(edit notices)
      job.record(folder, closure.ticket, finish, took)
      reports.quitters(number, quitters)
      :ran(finish)
    }
  }
}

// Closes the gate, and runs the job if the folder empties in time. The folder's lock is free again
// afterward, but the gate has yet to be reopened.
fn Attempt.hold_readers_back(
  self,
  job: Job,
  job_length: Micros?,
  stops: sockets.SignalQueue,
  edit notices: Notices,
) -> Ended {
  closed_at = times.now()
  @books.close_gate(@turn, @closure)
  lock = match take drain(@folder, @books, @closure, job_length, stops) {
    :abandoned(cause, spoilers) => return :abandoned(cause, spoilers)
    :empty(won) => won
  }

  won_at = times.now()
  @books.announce(@closure, :job_begun)
  reports.got_lock(edit notices, @number, won_at - closed_at)
  var timer = Timer.new(won_at, job.limit)
  ending =
    supervisor.run_maintenance(job.words, lock, @closure.ticket, edit timer, stops, edit notices)
  _ = take lock

  finish: jobs.Finish = if timer.has_run_out() { :reached_limit } else { :ended(ending) }
  :ran(finish, times.between(won_at, times.now()))
}

// Reopens the gate of an attempt whose job never began, and says who spoiled it.
fn Attempt.abandon(self, cause: Cause, spoilers: [Reader]) {
  reopened = reopen(@books, @turn, @closure)
  match reopened.bill {
    :charged(charge, arrivals) => {
      history = @books.history() catch e {
        @report_error(reopened.quitters)
        fail e
      }

      habits = forecast.Habits.learn(history)
      reports.abandoned(@number, @closure, cause, arrivals, spoilers, habits, charge.ended)
      reports.quitters(@number, reopened.quitters)
    }
    :failed(why) => {
      // A second try may yet charge it, though the first may have cleared part of its queue.
      retried = reopen(@books, @turn, @closure)
      @report_error(max(reopened.quitters, retried.quitters))
      fail why
    }
  }
}

// Reopens the gate after the job, hands over the charges and reports. The job's exit code matters
// more than our records, so trouble with those only gets a warning. Returns how many readers gave
// up.
fn Attempt.conclude(self, edit notices: Notices) -> Int {
  reopened = reopen(@books, @turn, @closure)
  known = if reopened.bill is :charged(charge, _) { @earlier + [charge] } else { @earlier }
  handover.hand_over(@folder, @books, @turn, @closure, known) catch e {
    // If the charge failed too, its warning will do for both.
    if reopened.bill is :charged(_, _) { reports.not_handed_over(edit notices, @number, e) }
  }

  notices.catch_up()
  match reopened.bill {
    :charged(charge, arrivals) => reports.finished(@number, arrivals, charge.ended)
    :failed(why) => reports.finished_uncharged(@number, why)
  }

  reopened.quitters
}

fn Attempt.report_error(self, quitters: Int) {
  reports.quitters(@number, quitters)
  reports.failed(@number)
}

fn drain(
  folder: Path,
  books: Ledger,
  closure: Closure,
  job_length: Micros?,
  stops: sockets.SignalQueue,
) -> Drained {
  // The gate is judged by this attempt's queue and the time, both read since the lock was tried.
  claim before gate.closed_for(_, arrivals, now) {
    last Ledger.arrivals(_, asked) returned queue
      and asked == closure
      and queue == arrivals
      and last times.now returned time
      and time == now
      and after folder_lock.try_exclusive(_) returned _ {
        Ledger.arrivals called and times.now called
      }
  }

  // So is the room for the job.
  claim before gate.has_room(judged, arrivals, length, now) {
    judged == closure
      and job_length == length
      and last Ledger.arrivals(_, asked) returned queue
      and asked == closure
      and queue == arrivals
      and last times.now returned time
      and time == now
      and after folder_lock.try_exclusive(_) returned _ {
        Ledger.arrivals called and times.now called
      }
  }

  // It doesn't sleep past the gate's opening, or give up before that unless it's told to or the job
  // has no room.
  claim before times.sleep(time) { last gate.closed_for returned some(left) and time <= left }
  claim if succeeds and result is :abandoned(:gate_opened, _) { last gate.closed_for returned none }

  claim if succeeds and result is :abandoned(:no_room, _) { last gate.has_room returned false }

  var spoilers: List<Reader>? = none
  loop {
    if stops.next(wait: 0s) is some(signal) {
      return :abandoned(:signal(signal), spoilers else books.readers())
    }

    // The gate is looked at last. If it's still closed, then none of these readers came in from the
    // queue, and the lock was won within the allowance.
    inside = books.readers()
    lock = folder_lock.try_exclusive(folder)
    arrivals = books.arrivals(closure)
    now = times.now()
    if job_length is some(length) and not gate.has_room(closure, arrivals, length, now) {
      return :abandoned(:no_room, spoilers else inside)
    }

    time_left = gate.closed_for(closure, arrivals, now)
      else return :abandoned(:gate_opened, spoilers else inside)
    if take lock is some(won) { return :empty(won) }

    spoilers = inside
    times.sleep(min(time_left, poll_interval))
  }
}

// Tells the readers to go, and charges the allowance for the whole queue.
fn reopen(books: Ledger, turn: Turn, closure: Closure) -> Reopening {
  claim match result.bill {
    :charged(billed, _) => last Ledger.open_gate(_, _, _, charge) returned _ and charge == billed
    :failed(_) => Ledger.announce failed _ or Ledger.arrivals failed _ or Ledger.open_gate failed _
  }

  claim before Ledger.open_gate(_, _, opened, charge) {
    opened == closure
      and charge.ticket == closure.ticket
      and last Ledger.arrivals(_, asked) returned queue
      and asked == closure
      and last times.now returned now
      and charge.ended == now
      and charge.cost == min(gate.total_wait(queue, now), 1 << 53)
      and Ledger.announce(_, closure, :reopened) returned _
      and after Ledger.announce(_, _, _) returned _ { times.now called }
      and after times.now() returned _ { Ledger.arrivals called }
  }

  var quitters = 0
  bill = {
    // In this order, the sum is right wherever we're frozen. Nobody is held back after `now`, and
    // whoever got in before it has said so.
    books.announce(closure, :reopened)
    now = times.now()
    arrivals = books.arrivals(closure)
    quitters = gate.quitters(arrivals, now)
    charge = gate.charge(closure, arrivals, now)
    books.open_gate(turn, closure, charge)
    Bill.charged(charge, arrivals)
  } catch e {
    Bill.failed(e)
  }

  Reopening { bill, quitters }
}
