// These tests run the real main on a simulated machine.
import server/scenarios { CommandResult, run_command }

fn with_tool(scene: fn()) { scenarios.run(main, autostart: false, scene) }

test "each option reaches the playtest" with scenarios {
  playtest = office.run(
    Plan { seed: 9, variants: 12, stages: 3, first_batch: 30, keep_one_in: 2 },
    Conditions {
      machines: 5,
      crashes: 7,
      network: NetworkFaults { lost: 11, late: 13, repeated: 17 },
    },
    _ => {},
  )

  plan = "--seed 9 --variants 12 --stages 3 --first-batch 30 --keep-one-in 2"
  conditions = "--machines 5 --crashes 7 --lost 11 --late 13 --repeated 17"
  with_tool(() => {
    expect run_command("{plan} {conditions} --leaders 4")
      == CommandResult { stdout: report.write(playtest, 4) }
  })
}

test "an option that's out of range is refused by name" with scenarios {
  (option, value) = each(
    ("--variants", 0),
    ("--variants", 1025),
    ("--stages", 0),
    ("--stages", 12),
    ("--first-batch", 0),
    ("--keep-one-in", 1),
    ("--machines", 0),
    ("--crashes", 76),
    ("--lost", 100),
    ("--seed", -1),
  )

  with_tool(() => {
    result = run_command("{option} {value}")
    expect result.exit_code == 2 and result.stdout == "" and result.stderr.contains(option)
  })
}

test "the trace shows a crashed batch resuming elsewhere, and then the same report" with scenarios {
  options = "--variants 2 --stages 2 --keep-one-in 2 --first-batch 25 --machines 2 --seed 18"
    + " --crashes 20 --lost 0 --late 0 --repeated 0"
  events = """
    0:00:00 machine 2 is offered games 1-25 of #0
    0:00:00 machine 1 is offered games 1-25 of #1
    0:00:01 machine 1 plays games 1-25 of #1
    0:00:02 #1 finishes stage 1 with a gap of 16.0%
    0:00:02 machine 2 plays games 1-25 of #0
    0:00:02 #0 finishes stage 1 with a gap of 12.0%
    0:00:02 #0 is promoted to stage 2, ranking 1 of 2
    0:00:02 machine 2 is offered games 26-75 of #0
    0:00:04 machine 2 plays games 26-50 of #0
    0:00:04 machine 2 crashes
    0:00:16 machine 1 crashes
    0:00:40 machine 1 restarts
    0:00:41 #0 moves from machine 2 to machine 1
    0:00:41 machine 1 is offered games 26-75 of #0
    0:00:42 machine 1 plays games 26-50 of #0
    0:00:44 machine 1 plays games 51-75 of #0
    0:00:44 #0 finishes stage 2 with a gap of 17.3%
    """

  with_tool(() => {
    plain = run_command(options).stdout
    expect plain.contains("Games: 100 counted, 125 played\n")
    expect run_command("{options} --trace") == CommandResult { stdout: "{events}\n\n{plain}" }
  })
}
