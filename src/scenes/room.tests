// Watches who is in the folder, for the scenes in which readers and administrators interleave.
import tasks
import server/scenarios
import ../main { on_machine }
import ./helpers { set_policy }

with scenarios
with Room = WatchedRoom.new()

// The programs `stay MS` and `work MS` tell this when they're in the folder.
pub port Room {
  enter(is_maintenance: Bool)
  leave(is_maintenance: Bool)
}

pub shared type WatchedRoom {
  readers: Int = 0,
  jobs: Int = 0,
  pub readonly was_shared_with_maintenance: Bool = false,
}

pub fn WatchedRoom.new() -> WatchedRoom { WatchedRoom {} }

pub WatchedRoom is Room {
  fn enter(edit self, is_maintenance: Bool) {
    if @jobs > 0 or (is_maintenance and @readers > 0) { @was_shared_with_maintenance = true }
    if is_maintenance { @jobs += 1 } else { @readers += 1 }
  }

  fn leave(edit self, is_maintenance: Bool) {
    if is_maintenance { @jobs -= 1 } else { @readers -= 1 }
  }
}

fn occupy_room(program: Str) -> u8 {
  ms = Env.args().last()?.to_int() else panic("the test says how long to stay")
  Room.enter(program == "work")
  _ = tasks.sleep(Duration.from_ms(ms))
  Room.leave(program == "work")
  0
}

// The allowance is 200ms, and none of it comes back during a test.
pub fn with_watched_folder(scene: fn()) {
  on_machine(occupy_room, () => {
    set_policy("200ms")
    scene()
    expect not Room.was_shared_with_maintenance

    // A simulation may shut the machine down, and each command is then passed its SIGTERM.
    was_shut_down = Signals.received returned :ok(:term)
    expect Exec.signals.all(kind => was_shut_down and kind is :term | :cont)
  })
}
