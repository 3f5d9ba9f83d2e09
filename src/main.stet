// The command: it reads the options, runs one simulated playtest and prints the report.
import cli
import io
import ./baseline
import ./final { Budget, Terms }
import ./ladder { BatchSize, Plan, StageCount, VariantCount }
import ./network { NetworkFaults, Percent }
import ./office { Conditions, MachineCount }
import ./report
import ./stage { OneIn }
import ./tally { Seed }
import ./variants { Variant }

const default_budget = 5_000_000

// Finds the fairest starting bonuses for a race game, by testing them in stages on simulated office
// machines and giving the promising ones ever longer batches of games.
data Options {
  variants: VariantCount = 324,  // how many variants to try, mildest first
  stages: StageCount = 5,        // how many stages the ladder has
  first_batch: BatchSize = 100,  // how many games each variant gets at the first stage
  keep_one_in: OneIn = 3,        // promote the best 1 in N, to a batch N times as long
  machines: MachineCount = 8,    // how many machines play, of which every fourth is slow
  crashes: Percent = 1,          // the chance that a machine crashes before sending a message
  lost: Percent = 5,             // the chance that a message is lost
  late: Percent = 5,             // the chance that a message is up to 90 seconds late
  repeated: Percent = 5,         // the chance that a message arrives twice
  seed: Seed = 1,                // decides the dice, the machines' speeds and the faults
  leaders: VariantCount = 10,    // how many leading variants to describe
  trace: Bool,                   // print each event as it happens, before the report
  final: VariantCount?,          // settle the first N of the standings in a final
  invite: List<Variant>,         // add variant V to the final, wherever it stopped
  final_games: Budget?,          // the most games that the final may count, 5000000 by default
  verdict: Bool,                 // print just the FINAL section, in place of the whole report
  baseline: Variant?,            // show how much fairer the best variant is than V, on equal games
}
  where final is not none or invite.is_empty(), "--invite needs --final",
    final is not none or final_games is none, "--final-games needs --final",
    final is not none or not verdict, "--verdict needs --final",
    invite.all(variant => variant < variants),
    "--invite names a variant that the playtest doesn't have",
    baseline is not some(variant) or variant < variants,
    "--baseline names a variant that the playtest doesn't have"

Options is cli.Cli {
  crashes as "--crashes PERCENT",
  lost as "--lost PERCENT",
  late as "--late PERCENT",
  repeated as "--repeated PERCENT",
  invite as "--invite V",
  baseline as "--baseline V"
}

fn Options.plan(self) -> Plan {
  Plan {
    seed: @seed,
    variants: @variants,
    stages: @stages,
    first_batch: @first_batch,
    keep_one_in: @keep_one_in,
  }
}

fn Options.conditions(self) -> Conditions {
  Conditions {
    machines: @machines,
    crashes: @crashes,
    network: NetworkFaults { lost: @lost, repeated: @repeated, late: @late },
  }
}

fn Options.terms(self) -> Terms? {
  Terms { leaders: try @final, invited: @invite, budget: @final_games else default_budget }
}

fn main() -> u8 {
  options = cli.read<Options>("playtest") catch e { return cli.report(e) }
  io.with_stdout(add => {
    playtest = office.run(options.plan(), options.conditions(), entry => {
      if options.trace { add(report.trace_line(entry)) }
    }, options.terms())

    comparison =
      options.baseline.map(variant => baseline.compare(playtest.ladder, playtest.final, variant))
    if options.trace { add("\n") }
    if options.verdict and playtest.final is some(final) {
      add(report.verdict(final, comparison))
    } else {
      add(report.write(playtest, options.leaders, comparison))
    }
  }) catch e {
    return io.report(3, "playtest: the output is incomplete: {e}")
  }

  0
}
