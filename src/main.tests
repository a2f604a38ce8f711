// The simulated machine on which tests run the real main as several processes, and the tests of
// preparing a folder. The rest are in scenes/, with a file for each rule.
import exec { Script }
import sim
import server/scenarios { CommandResult, run_command }

with scenarios

pub const keeper_program = "/proc/self/exe"

// Runs a scene on a machine that has the folder db. `other_program` stands for any command that has
// no script.
pub fn on_machine(other_program: fn(Str) -> u8, scene: fn()) {
  scenarios.run(
    main,
    autostart: false,
    files: [("db/table", "rows")],
    other_programs: program => if program == keeper_program {
      main()
    } else {
      other_program(program)
    },
    scene,
  )
}

// Runs a scene once db is prepared, with a few programs for the wrapper to run.
pub fn with_folder(scene: fn()) {
  sim.set_max_delay(0ms)  // Calls take no time, so the times in reports are exact.
  on_machine(
    _ => panic("every command has a script"),
    () => {
      Exec.only_scripts = true
      Exec.register(keeper_program, Script { is_main: true })
      Exec.register("fail", Script { code: 3 })
      Exec.register("report", Script { steps: [:sleep(60s)] })
      Exec.register("vacuum", Script { steps: [:sleep(3s)] })
      Exec.register("peek", Script {})
      expect run_command("init db").exit_code == 0
      scene()
    },
  )
}

test "init changes only what it's asked to" {
  with_folder(() => {
    expect run_command("init db --window 2m").stdout
      == "allowance: 2s of reader waiting per 2m00s\n"
    expect run_command("init db --allowance 500ms").stdout
      == "allowance: 500ms of reader waiting per 2m00s\n"
    expect run_command("init db --allowance 0s").exit_code == 2
    expect run_command("init elsewhere").exit_code == 125

    scenarios.write_file("db/.polite/policy.json", `{"allowance_ms": -1}`)
    damaged = run_command("init db")
    expect damaged.exit_code == 125 and damaged.stderr.contains("policy.json is damaged")
  })
}

test "a damaged policy stops maintain and status, but not a reader" {
  with_folder(() => {
    scenarios.write_file("db/.polite/policy.json", `{`)
    for line in ["maintain db vacuum", "status db"] {
      refused = run_command(line)
      expect refused.exit_code == 125
        and refused.stderr.contains("db/.polite/policy.json is damaged")
    }

    expect not Exec.calls.has(["vacuum"])
    expect run_command("read db -k page peek") == CommandResult {} and Exec.calls.has(["peek"])
  })
}

test "two administrators who change the policy at once both have their way" {
  with_folder(() => {
    scenarios.check_concurrent("init db --allowance 5s", "init db --window 9s", ["status db"])
  })
}

test "maintenance of a folder that isn't prepared says what to do" {
  with_folder(() => {
    scenarios.write_file("new/table", "rows")
    expect run_command("maintain new vacuum") == CommandResult {
      exit_code: 125,
      stderr: "polite: \"new/.polite\": no such file or folder, so run polite init first\n",
    }
  })
}
