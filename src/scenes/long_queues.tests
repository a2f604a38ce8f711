// Under a large allowance, a long queue is little work, and its gate still opens on time.
import sim
import tasks
import server/scenarios { start_command }
import ../main { with_folder }
import ./helpers { Occupant, set_policy, start_attempt, time_quitters, time_readers }

with scenarios

// The work that forty queued readers do in two seconds, and then one who looks once, going by the
// memory that they ask for. That grows with each file operation, and each record that's read.
fn burden(allowance: Str, is_in_job: Bool, past_quitters: Int) -> (Int, Int) {
  set_policy(allowance)
  occupant: Occupant = if is_in_job { :nobody } else { :unrecorded_report }
  admin = start_attempt("--patience 0s report", occupant, 1ms)
  admin.signal(:stop)  // This leaves just the readers' work.
  scenarios.main_host().edit_disk(disk => {
    closure = disk.files.keys().filter_map(path => copy path.cut_text("gate/").1).join("")
    for nonce in 0..past_quitters {
      disk.files["db/.polite/queue/{closure.cut(',').0},{nonce},1,1"] = []
    }
  })

  queue = List.filled_by(40, _ => {
    scenarios.wait(1ms)
    start_command("read db -k peek peek")
  })

  scenarios.wait(200ms)
  work = sim.bytes_allocated(() => scenarios.wait(2s))
  look = sim.bytes_allocated(() => _ = time_quitters(1, "0s"))
  expect queue.all(process => process.exit_code() is none)
  admin.signal(:kill)
  scenarios.wait(1m)
  (work, look)
}

test "a queue is about as little work under any allowance, behind a job or at the gate" {
  set_time_limit(120s)
  with_folder(() => {
    (least_work, least_look) = burden("1ms", true, 0)
    is_in_job = each(false, true)
    (allowance, past_quitters) = each(("5m", 0), ("24h", 0), ("24h", 300))
    (work, look) = burden(allowance, is_in_job, past_quitters)
    expect work <= least_work * 3 / 2

    // At the gate, a newcomer has to add up the queue once.
    if is_in_job { expect look <= least_look * 3 / 2 }
  })
}

// These come together after `after` times 10ms. Any with patience have that many times 10ms.
data Party { after: u8, size: u8, patience: u8?, is_killed: Bool }

test "however a queue grows and shrinks, a large allowance opens the gate on time by itself" (
  parties: [Party; 4],
) {
  with_folder(() => {
    set_policy("12s")
    start_attempt("--patience 0s report", :unrecorded_report, 1ms).signal(:stop)
    (stayed, _) = tasks.all(
      () => time_readers(1),
      () => tasks.map(parties, party => {
        _ = tasks.sleep(10ms * party.after)
        option = if party.patience is some(time) { "--patience {Int(time) * 10}ms" } else { "" }
        readers =
          List.filled_by(party.size % 8, _ => start_command("read db -k peek {option} peek"))
        _ = tasks.sleep(1ms)
        if party.is_killed and party.patience is none {
          for process in readers { process.signal(:kill) }
        }

        for process in readers { expect process.wait_for_exit(1m) is not none }
      }),
    )

    // One who was killed counts as waiting, so the first reader is out when all this reaches 12s.
    opens_at = List.filled_by(12_001, ms => ms).partition_point(time => {
      time + parties.sum(party => {
        Int(party.size % 8) * (time - Int(party.after) * 10).clamp(
          0,
          party.patience.map(most => Int(most) * 10) else 12_000,
        )
      }) < 12_000
    })

    expect opens_at - 1 <= stayed <= opens_at + 50
  })
}
