// These tests run the real main on a simulated machine.
import server/scenarios { CommandResult, run_command }

fn with_tool(scene: fn()) { scenarios.run(main, autostart: false, scene) }

test "each option reaches the playtest" with scenarios {
  playtest = office.run(
    Plan { seed: 9, variants: 12, stages: 3, first_batch: 30, keep_one_in: 2 },
    Conditions {
      machines: 5,
      crashes: 7,
      network: NetworkFaults { lost: 11, late: 13, repeated: 17 },
    },
    _ => {},
  )

  plan = "--seed 9 --variants 12 --stages 3 --first-batch 30 --keep-one-in 2"
  conditions = "--machines 5 --crashes 7 --lost 11 --late 13 --repeated 17"
  with_tool(() => {
    expect run_command("{plan} {conditions} --leaders 4")
      == CommandResult { stdout: report.write(playtest, 4) }
  })
}

test "an option that's out of range is refused by name" with scenarios {
  (option, value) = each(
    ("--variants", 0),
    ("--variants", 1025),
    ("--stages", 0),
    ("--stages", 12),
    ("--first-batch", 0),
    ("--keep-one-in", 1),
    ("--machines", 0),
    ("--crashes", 76),
    ("--lost", 100),
    ("--seed", -1),
  )

  with_tool(() => {
    result = run_command("{option} {value}")
    expect result.exit_code == 2 and result.stdout == "" and result.stderr.contains(option)
  })
}
