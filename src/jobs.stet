// What an administrator asks to have run, and what's remembered of its runs.
import ./commands { Ending, Words }
import ./forecast
import ./ledger { Ledger }
import ./records { Kind, Ticket, Visit }
import ./reports
import ./times { Micros }

// `limit` is how long it may keep the lock before it's stopped.
pub data Job { words: Words, name: Kind?, limit: Micros? }

pub type Finish = ended(Ending) | reached_limit

// Is none if the job has no name or no runs, whatever its limit.
pub fn Job.expected_length(self, runs: [Visit]) -> Micros? {
  usual = try forecast.Habits.learn(runs).usual_stay(try @name)
  min(usual, @limit else usual)
}

// `took` is how long the job had the lock. Trouble with the records only gets a warning.
pub fn Job.record(self, folder: Path, ticket: Ticket, finish: Finish, took: Micros) {
  claim before Ledger.add_run(_, run) {
    @name == run.kind and run.stayed == took and finish is :ended(:exited(0)) | :reached_limit
  }

  name = @name else return
  if finish is not :ended(:exited(0)) | :reached_limit { return }

  add_run(folder, Visit { kind: name, ticket, left_on: times.date(), stayed: took }) catch e {
    reports.say("can't record this run of {name}: {e}")
  }
}

fn add_run(folder: Path, run: Visit) {
  books = Ledger.open(folder)  // The job may have replaced the records.
  books.add_run(run)
  runs = books.runs()
  for old_run in forecast.outdated(runs, run.kind, times.date()) { books.remove_run(old_run) }
}
