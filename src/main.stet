// The command: it reads the options, runs one simulated playtest and prints the report.
import cli
import io
import ./ladder { BatchSize, Plan, StageCount, VariantCount }
import ./network { NetworkFaults, Percent }
import ./office { Conditions, MachineCount }
import ./report
import ./stage { OneIn }
import ./tally { Seed }

// Finds the fairest starting bonuses for a race game, by testing them in stages on simulated office
// machines and giving the promising ones ever longer batches of games.
data Options {
  variants: VariantCount = 324,  // how many variants to try, mildest first
  stages: StageCount = 5,        // how many stages the ladder has
  first_batch: BatchSize = 100,  // how many games each variant gets at the first stage
  keep_one_in: OneIn = 3,        // promote the best 1 in N, to a batch N times as long
  machines: MachineCount = 8,    // how many machines play, of which every fourth is slow
  crashes: Percent = 1,          // the chance that a machine crashes before sending a message
  lost: Percent = 5,             // the chance that a message is lost
  late: Percent = 5,             // the chance that a message is up to 90 seconds late
  repeated: Percent = 5,         // the chance that a message arrives twice
  seed: Seed = 1,                // decides the dice, the machines' speeds and the faults
  leaders: VariantCount = 10,    // how many leading variants to describe
  trace: Bool,                   // print each event as it happens, before the report
}

Options is cli.Cli {
  crashes as "--crashes PERCENT",
  lost as "--lost PERCENT",
  late as "--late PERCENT",
  repeated as "--repeated PERCENT"
}

fn Options.plan(self) -> Plan {
  Plan {
    seed: @seed,
    variants: @variants,
    stages: @stages,
    first_batch: @first_batch,
    keep_one_in: @keep_one_in,
  }
}

fn Options.conditions(self) -> Conditions {
  Conditions {
    machines: @machines,
    crashes: @crashes,
    network: NetworkFaults { lost: @lost, repeated: @repeated, late: @late },
  }
}

fn main() -> u8 {
  options = cli.read<Options>("playtest") catch e { return cli.report(e) }
  io.with_stdout(add => {
    playtest = office.run(options.plan(), options.conditions(), entry => {
      if options.trace { add(report.trace_line(entry)) }
    })

    if options.trace { add("\n") }
    add(report.write(playtest, options.leaders))
  }) catch e {
    return io.report(3, "playtest: the output is incomplete: {e}")
  }

  0
}
