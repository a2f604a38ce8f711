// What an administrator asks to have run, and what's remembered of its runs.
import ./commands { Ending, Words }
import ./ledger { Ledger }
import ./records { JobName, JobRun, Ticket }
import ./reports
import ./times { Micros }

const runs_kept_per_job = 32

// `limit` is how long it may keep the lock before it's stopped.
pub data Job { words: Words, name: JobName?, limit: Micros? }

pub type Finish = ended(Ending) | reached_limit

// Is none if the job has no name or no runs, whatever its limit.
pub fn Job.expected_length(self, runs: [JobRun]) -> Micros? {
  name = try @name
  usual = try times.median(recent_lengths(runs.filter(run => run.job == name)))
  min(usual, @limit else usual)
}

// How long the latest of one job's runs took, shortest first.
pub fn recent_lengths(runs: [JobRun]) -> List<Micros> {
  latest = runs.sorted_by(run => -run.ended_on)
  latest.first_items(runs_kept_per_job).map(run => run.took).sorted()
}

// `took` is how long the job had the lock. Trouble with the records only gets a warning.
pub fn Job.record(self, folder: Path, ticket: Ticket, finish: Finish, took: Micros) {
  claim before Ledger.add_run(_, run) {
    @name == run.job and run.took == took and finish is :ended(:exited(0)) | :reached_limit
  }

  name = @name else return
  if finish is not :ended(:exited(0)) | :reached_limit { return }

  add_run(folder, JobRun { job: name, ticket, ended_on: times.date(), took }) catch e {
    reports.say("can't record this run of {name}: {e}")
  }
}

fn add_run(folder: Path, run: JobRun) {
  books = Ledger.open(folder)  // The job may have replaced the records.
  books.add_run(run)
  runs = books.runs().filter(each => each.job == run.job)
  for old_run in outdated(runs, times.date()) { books.remove_run(old_run) }
}

// Returns those of one job's runs that are among neither the last to end nor the last to begin. The
// two only differ if runs overlap. Any that seem to be in the future are from before the date was
// set back, and go first, or they would crowd out every new one.
fn outdated(runs: [JobRun], date: Micros) -> List<JobRun> {
  last_ended = runs.sorted_by(run => (run.ended_on > date, -run.ended_on))
  last_begun = last_ended.sorted_by(run => (run.ended_on > date, run.took - run.ended_on))
  last_ended[min(runs_kept_per_job, runs.size)..].filter(
    run => not last_begun.first_items(runs_kept_per_job).has(run)
  )
}
