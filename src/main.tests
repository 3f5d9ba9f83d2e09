// These tests run the real main on a simulated machine. The options are tried here, and each
// main_*.tests file tries one part of the output.
import server/scenarios { CommandResult, run_command }

fn run_with(options: Str) -> CommandResult {
  var result = CommandResult {}
  scenarios.run(main, autostart: false, () => { result = run_command(options) })
  result
}

// What the command prints. It has to succeed, with nothing on standard error.
pub fn output_of(options: Str) -> Text {
  result = run_with(options)
  expect result.exit_code == 0 and result.stderr == ""
  result.stdout
}

fn expect_refusal(options: Str, at_fault: Str) {
  result = run_with(options)
  expect result.exit_code == 2 and result.stdout == "" and result.stderr.contains(at_fault)
}

test "each option reaches the playtest" with scenarios {
  playtest = office.run(
    Plan { seed: 9, variants: 12, stages: 3, first_batch: 30, keep_one_in: 2 },
    Conditions {
      machines: 5,
      crashes: 7,
      network: NetworkFaults { lost: 11, late: 13, repeated: 17 },
    },
    _ => {},
  )

  plan = "--seed 9 --variants 12 --stages 3 --first-batch 30 --keep-one-in 2"
  conditions = "--machines 5 --crashes 7 --lost 11 --late 13 --repeated 17"
  expect output_of("{plan} {conditions} --leaders 4") == report.write(playtest, 4)
}

expect cli.parse<Options>("playtest", ["--final", "2"]).terms()?.budget == 5_000_000

test "--help lists the baseline" with scenarios {
  expect output_of("--help").contains("\n  --baseline V ")
}

test "an option that's out of range is refused by name" with scenarios {
  (option, value) = each(
    ("--variants", 0),
    ("--variants", 1025),
    ("--stages", 0),
    ("--stages", 12),
    ("--first-batch", 0),
    ("--keep-one-in", 1),
    ("--machines", 0),
    ("--crashes", 76),
    ("--lost", 100),
    ("--seed", -1),
    ("--final", 0),
    ("--final", 1025),
  )

  expect_refusal("{option} {value}", option)
}

test "an option that needs a final, or a guest that isn't there, is refused by name"
    with scenarios {
  (options, at_fault) = each(
    ("--variants 100 --final 3 --invite 100", "--invite"),
    ("--variants 100 --final 3 --invite 99 --invite 100 --invite 0 --trace", "--invite"),
    ("--final 3 --invite 1024", "--invite"),
    ("--final 3 --invite -1", "--invite"),
    ("--final 3 --final-games 0", "--final-games"),
    ("--final 3 --final-games 100000001", "--final-games"),
    ("--invite 0", "--invite"),
    ("--final-games 5000000", "--final-games"),
    ("--final-games 1000 --baseline 0 --trace", "--final-games"),
    ("--verdict", "--verdict"),
  )

  expect_refusal(options, at_fault)
}

test "a baseline that the playtest doesn't have is refused by name" with scenarios {
  options = each(
    "--variants 100 --baseline 100 --trace",
    "--baseline 324 --final 3 --verdict",
    "--variants 1024 --baseline 1024",
    "--baseline -1",
  )

  expect_refusal(options, "--baseline")
}
