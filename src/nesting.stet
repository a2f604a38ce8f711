// Maintenance that waited for its own folder would keep everyone out for good, so it's refused.
import exec
import ./processes
import ./records { Closure, Ticket }

// Lists the tickets of the attempts that a process is maintenance for.
const attempts_variable = "POLITE_ATTEMPTS"

pub data InsideMaintenance {}

// The variable by which a job's processes know that they're part of the attempt with this ticket.
pub fn marker_for(ticket: Ticket) -> exec.Variable {
  exec.Variable { name: attempts_variable, value: "{ticket} {enclosing_attempts()}" }
}

// Either sign can be missing: sudo clears the variable, and /proc may hide the administrator.
pub fn refuse_if_part_of(closure: Closure) {
  is_named = enclosing_attempts().words().any(word => word.to_int() == closure.ticket)
  if is_named or processes.is_under_administrator(closure.runner else closure.pid) {
    fail InsideMaintenance {}
  }
}

fn enclosing_attempts() -> Text { "{Env.get(attempts_variable) else ""}" }
