import ./helpers { UpTo }
import ./plain_final { Ending, ending, plain_ending }
import ./race { Seat }
import ./report
import ./stage { Promotion }
import ./tally { Tally }

const small = Plan { seed: 1, variants: 30, stages: 3, first_batch: 40, keep_one_in: 3 }

const stormy = Conditions {
  machines: 6,
  crashes: 20,
  network: NetworkFaults { lost: 30, repeated: 30, late: 30 },
}

fn run_with_log(
  plan: Plan,
  conditions: Conditions,
  terms: Terms? = none,
) -> (Playtest, List<Entry>) {
  var log = List<Entry>()
  playtest = run(plan, conditions, entry => log.push(entry), terms)
  (playtest, log)
}

// Plays the variant's first games afresh, in one place, and returns their gap.
fn check_tally(plan: Plan, counted: Tally, games: Int) -> Int {
  winners = List.filled_by(games, game => tally.winner(plan.seed, counted.variant, game))
  wins = Seat.all.map(seat => winners.count(winner => winner == seat))
  expect counted.games == games and Seat.all.map(seat => Int(counted.wins(seat))) == wins
  wins.sorted()[2] - wins.sorted()[0]
}

fn games_by_end_of(plan: Plan, at: Int) -> Int {
  List.filled_by(at + 1, step => plan.first_batch * Int(plan.keep_one_in).pow(step)).sum()
}

// Checks a whole run against the spec's rules, from its events alone.
fn audit(plan: Plan, conditions: Conditions) -> Playtest {
  (playtest, log) = run_with_log(plan, conditions)
  var fields = List.filled(plan.stages, List<(Int, Int)>())
  var reached = List.filled(plan.variants, 0), owed = List<(Int, Promotion)>()
  var played = Set<(Int, Int)>(), spent = List.filled(plan.variants, 0)
  for entry in log {
    if entry.event is not :decided(:promoted(_, _)) { expect owed.is_empty() }
    match entry.event {
      :played(variant, first_game, games) => {
        expect first_game + games <= games_by_end_of(plan, reached[variant])
        for game in first_game..first_game + games { played.add((variant, game)) }
        spent[variant] += games
      }
      :decided(:ranked(at, counted)) => {
        expect at == reached[counted.variant]
        expect fields[at].all(((_, variant)) => variant != counted.variant)
        for game in 0..counted.games { expect played.has((counted.variant, game)) }
        fields[at].push((check_tally(plan, counted, games_by_end_of(plan, at)), counted.variant))
        fields[at].sort()
        among = fields[at].size
        for place, (_, variant) in fields[at][..among / plan.keep_one_in] {
          if reached[variant] == at and at + 1 < plan.stages {
            owed.push((at, Promotion { variant, rank: place + 1, among }))
          }
        }
      }
      :decided(:promoted(at, promotion)) => {
        expect owed.first() == (at, promotion)
        _ = owed.remove(0)
        reached[promotion.variant] += 1
      }
      else => {}
    }
  }

  expect owed.is_empty() and playtest.costs.games_played_on_ladder == spent
  expect playtest.costs.crashes == log.count(entry => entry.event is :crashed)
  expect playtest.costs.moves == log.count(entry => entry.event is :decided(:moved(_, _)))
  expect playtest.elapsed == log.last()?.time
  expect playtest.ladder.standings().size == plan.variants
  for counted in playtest.ladder.standings() {
    _ = check_tally(plan, counted, games_by_end_of(plan, reached[counted.variant]))
  }

  playtest
}

type Fraction = Int where 2 <= it <= 4
type Chance = Int where 0 <= it <= 50

test "any office follows the rules, and finishes" (
  seed: u32,
  size: (UpTo<16>, UpTo<3>, UpTo<60>, Fraction),
  machines: UpTo<16>,
  faults: (Chance, Chance, Chance, Chance),
) {
  (count, stages, first_batch, keep_one_in) = size
  (crashes, lost, repeated, late) = faults
  _ = audit(
    Plan { seed, variants: count, stages, first_batch, keep_one_in },
    Conditions { machines, crashes, network: NetworkFaults { lost, repeated, late } },
  )
}

test "the rules hold through crashes, moves and late reports" {
  playtest = audit(Plan { ..small, seed: u32(each(0..20)) }, stormy)
  expect playtest.costs.crashes > 0 and playtest.costs.moves > 0 and playtest.traffic.late > 0
  expect not playtest.ladder.stages[2].finished.is_empty()
}

test "the worst faults only slow it down" {
  worst = NetworkFaults { lost: 75, repeated: 75, late: 75 }
  _ = audit(
    Plan { ..small, variants: 4, stages: 2, first_batch: 20 },
    Conditions { machines: each(1, 5), crashes: 75, network: worst },
  )
}

test "one sound machine plays no game twice" {
  playtest = audit(small, Conditions { machines: 1 })
  expect playtest.costs.games_played_on_ladder
    == playtest.ladder.trials.map(trial => Int(trial.saved.games))
}

test "late messages don't make a lone machine play a game twice" {
  playtest = audit(
    Plan { seed: 41, variants: 4, stages: 3, first_batch: 100, keep_one_in: 2 },
    Conditions { machines: 1, network: NetworkFaults { late: 50 } },
  )

  expect playtest.costs.games_played_on_ladder
    == playtest.ladder.trials.map(trial => Int(trial.saved.games))
}

test "later stages are played while the first is still going" {
  (_, log) = run_with_log(small, stormy)
  expect log.find_where(entry => entry.event is :decided(:ranked(1, _))) is some(second_stage)
    and log[second_stage..].any(entry => entry.event is :decided(:ranked(0, _)))
}

test "a seed repeats its run" {
  expect run_with_log(small, stormy) == run_with_log(small, stormy)
  expect run_with_log(small, stormy) != run_with_log(Plan { ..small, seed: 2 }, stormy)
}

fn Time.since(self, earlier: Time) -> Duration {
  Duration.checked_from_micros(Int(@micros - earlier.micros)) else panic("a test's runs are short")
}

// How long each machine took over a game, in every round that followed straight on from another.
fn game_times(log: [Entry], machines: Int) -> List<Set<Duration>> {
  var times = List.filled(machines, Set<Duration>()), previous = Map<MachineId, Entry>()
  for entry in log {
    before = previous.put(entry.machine, entry) else continue
    if before.event is :played(_, _, _) and entry.event is :played(_, _, games) {
      times[entry.machine].add(entry.time.since(before.time) / games)
    }
  }

  times
}

const long_batches = Plan { seed: 1, variants: 60, stages: 2, first_batch: 200, keep_one_in: 3 }

test "every fourth machine is ten times as slow, and a restart doesn't change that" {
  plan = Plan { ..long_batches, seed: u32(each(0..4)) }
  (_, log) = run_with_log(plan, Conditions { machines: 12, crashes: each(0, 10) })
  for id, times in game_times(log, 12) {
    (least, most) = if [3, 7, 11].has(id) { (400ms, 1s) } else { (40ms, 100ms) }
    expect times.keys() is [time] and least <= time <= most
  }
}

test "a promoted variant finishes its next stage before a slow machine finishes its first" {
  plan = Plan { ..long_batches, seed: u32(each(0..10)), keep_one_in: 2 }
  (_, log) = run_with_log(plan, Conditions { machines: 4 })
  second_stage = log.find_where(entry => entry.event is :decided(:ranked(1, _)))
    else panic("some variant finishes the second stage")

  slow = log[..second_stage].filter(entry => entry.machine == 3)
  expect slow.any(entry => entry.event is :decided(:assigned(_)))
  expect not slow.any(entry => entry.event is :decided(:ranked(_, _)))
}

test "the playtest doesn't wait for a slow machine's last batch" {
  plan = Plan { seed: u32(each(0..10)), variants: 4, stages: 1, first_batch: 1000, keep_one_in: 2 }
  (playtest, log) = run_with_log(plan, Conditions { machines: 4 })
  expect log.any(entry => entry.event is :decided(:moved(_, 3)))

  // The slow machine would need at least 400 seconds, and a quick one needs at most 100 a batch.
  expect playtest.elapsed < Time(210s)
}

test "a crashed machine plays nothing until it restarts, 10 to 120 seconds later" {
  (_, log) = run_with_log(long_batches, Conditions { ..stormy, crashes: 50 })
  var down_since = Map<MachineId, Time>(), outages = List<Duration>()
  for entry in log {
    match entry.event {
      :crashed => expect down_since.put(entry.machine, entry.time) is none
      :restarted => {
        crashed_at =
          down_since.swap_remove(entry.machine) else panic("only a crashed machine restarts")
        outages.push(entry.time.since(crashed_at))
      }
      :played(_, _, _) => expect not down_since.has(entry.machine)
      :decided(_) => {}
    }
  }

  expect outages.min() == 10s and outages.max() == 120s
}

// How long after the start each message that's on its way will arrive.
fn Office.arrivals(edit self) -> List<Duration> {
  var times = List<Duration>()
  while @timeline.advance() is some(due) {
    if due is :report(_, _) | :order(_, _) { times.push(@timeline.now.since(Time(0s))) }
  }

  times
}

test "reports and orders are lost, repeated and delayed as the network decides" (seed: u32) {
  var office = Office(Plan { ..small, seed }, Conditions { ..stormy, crashes: 0 })
  var same_network = copy office.network
  if each(true, false) {
    office.wake(0)
  } else {
    var machine = Machine.boot(100ms, Time(0s))
    office.deliver_report(0, machine.wake(Time(0s)))
  }

  expect office.arrivals() == same_network.send().sorted()
}

// The variant and the goal of the batch that each machine is playing.
fn Office.batches(self) -> List<(Variant, Size)?> {
  @desks.map(desk => {
    :playing(batch, _) = (try desk.machine).activity else return none
    (batch.tally.variant, batch.goal)
  })
}

// Checks that a machine is only stopped if its batch has moved or been finished since it began. A
// batch belongs to the machine that it was last offered to, until it's finished.
fn audit_stops(seed: u32, conditions: Conditions, terms: Terms? = none) {
  plan = Plan { seed, variants: 8, stages: 4, first_batch: 100, keep_one_in: 2 }
  var office = Office(plan, conditions, terms)
  var owners = Map<(Variant, Size), MachineId>()
  var may_stop = List.filled(conditions.machines, false)
  while not office.coordinator.is_done() {
    before = office.batches()
    office.step()
    for entry in office.unseen {
      match entry.event {
        :decided(:assigned(batch)) => owners[(batch.tally.variant, batch.goal)] = entry.machine
        :decided(:ranked(_, counted) | :finished_heat(_, counted)) =>
          _ = owners.swap_remove((counted.variant, counted.games))
        else => {}
      }
    }

    for id, playing in office.batches() {
      if playing is some(batch) {
        if owners.get(batch) != id { may_stop[id] = true }
      } else if before[id] is not none {
        // It leaves a batch by itself only at the end of a round, when it finishes or crashes.
        expect may_stop[id] or office.unseen.any(entry => entry.event is :played(_, _, _))
        may_stop[id] = false
      }
    }

    office.unseen.clear()
  }
}

test "no office stops a machine whose batch is still its own" (
  seed: u32,
  machines: UpTo<16>,
  faults: (Chance, Chance, Chance, Chance),
) {
  (crashes, lost, repeated, late) = faults
  network = NetworkFaults { lost, repeated, late }
  audit_stops(seed, Conditions { machines, crashes, network })
}

test "old messages, however many, don't stop a machine whose batch is still its own" {
  network = NetworkFaults { repeated: 75, late: 50 }
  audit_stops(u32(each(0..20)), Conditions { machines: each(1, 4), network })
}

test "no finalist's machine is stopped while its batch is still its own" {
  network = NetworkFaults { lost: 20, repeated: 75, late: 50 }
  conditions = Conditions { machines: each(1, 4), crashes: 5, network }
  audit_stops(u32(each(0..10)), conditions, Terms { leaders: 8, budget: 25_000 })
}

// Checks a run with a final against one without, against the plain version, and against its events.
fn audit_final(plan: Plan, conditions: Conditions, terms: Terms) -> Playtest {
  (alone, ladder_log) = run_with_log(plan, conditions)
  (playtest, log) = run_with_log(plan, conditions, terms)
  expect playtest.ladder == alone.ladder and log[..ladder_log.size] == ladder_log
  final = playtest.final else panic("a final was asked for")
  expect ending(final) == plain_ending(alone.ladder, terms)

  // A round belongs to the ladder if the ladder counted its games.
  var on_ladder = copy alone.costs.games_played_on_ladder, in_final = List.filled(plan.variants, 0)
  var played = Set<(Int, Int)>(), finished = List<(Int, Int)>(), out = Set<Int>()
  for entry in log[ladder_log.size..] {
    match entry.event {
      :played(variant, first_game, games) => {
        for game in first_game..first_game + games { played.add((variant, game)) }
        is_ladder_round = first_game + games <= alone.ladder.trials[variant].saved.games
        if is_ladder_round { on_ladder[variant] += games } else { in_final[variant] += games }
      }
      :decided(:assigned(batch)) => expect not out.has(batch.tally.variant)
      :decided(:finished_heat(heat, counted)) => {
        _ = check_tally(plan, counted, alone.ladder.standings()[0].games * Int(2).pow(heat))
        for game in alone.ladder.trials[counted.variant].saved.games..counted.games {
          expect played.has((counted.variant, game))
        }

        finished.push((heat, counted.variant))
      }
      :decided(:put_out(heat, variant)) => {
        expect finished.count(each => each.0 == heat) == final.judged[heat - 1].starts.size
        expect out.add(variant)
          and finished.last_where(each => each.1 == variant) == (heat, variant)
      }
      :decided(:ranked(_, _) | :promoted(_, _)) => panic("the ladder has ended")
      :crashed | :restarted | :decided(:moved(_, _)) => {}
    }
  }

  Ending { rows, still_in, .. } = ending(final)
  expect out == Set.of(rows.map(row => row.0)).difference(Set.of(still_in))
  expect finished.map(each => each.0).is_sorted()
  expect finished.sorted()
    == rows.flat_map(row => List.filled_by(row.1, at => (at + 1, row.0))).sorted()

  expect playtest.costs.games_played_on_ladder == on_ladder
    and playtest.costs.games_played_in_final == in_final
  expect playtest.costs.crashes == log.count(entry => entry.event is :crashed)
  expect playtest.costs.moves == log.count(entry => entry.event is :decided(:moved(_, _)))
  expect log.map(entry => entry.time).is_sorted() and playtest.elapsed == log.last()?.time
  playtest
}

test "any office plays the same final as the plain version" (
  seed: u32,
  size: (UpTo<16>, UpTo<3>, UpTo<60>),
  machines: UpTo<16>,
  faults: (Chance, Chance, Chance, Chance),
  asked: (UpTo<16>, UpTo<16>, UpTo<3000>),
) {
  (count, stages, first_batch) = size
  (crashes, lost, repeated, late) = faults
  (leaders, guest, budget) = asked
  _ = audit_final(
    Plan { seed, variants: count, stages, first_batch, keep_one_in: 2 },
    Conditions { machines, crashes, network: NetworkFaults { lost, repeated, late } },
    Terms { leaders, invited: [guest % count], budget },
  )
}

test "a final goes on through crashes, moves and late reports" {
  plan = Plan { ..small, seed: u32(each(0..10)) }
  playtest = audit_final(plan, stormy, Terms { leaders: 4, invited: [0, 29], budget: 15_000 })
  (alone, _) = run_with_log(plan, stormy)
  expect playtest.costs.crashes > alone.costs.crashes and playtest.costs.moves > alone.costs.moves
  expect playtest.final is some(final) and final.judged.size > 1
}

test "the worst faults only slow a final down" {
  worst = NetworkFaults { lost: 75, repeated: 75, late: 75 }
  _ = audit_final(
    Plan { ..small, variants: 3, stages: 1, first_batch: 20 },
    Conditions { machines: each(1, 5), crashes: 75, network: worst },
    Terms { leaders: 3, budget: 180 },
  )
}

// When this ladder ends, two machines are still playing rounds of #0 and #1 that others finished.
test "a round of the ladder is the ladder's waste, though it ends during the final" {
  plan = Plan { seed: 1, variants: 4, stages: 1, first_batch: 50, keep_one_in: 2 }
  conditions = Conditions { machines: 4 }
  playtest = audit_final(plan, conditions, Terms { leaders: 4, budget: 5000 })
  (alone, _) = run_with_log(plan, conditions)
  expect alone.costs.games_played_on_ladder == [50, 50, 50, 50]
  expect playtest.costs.games_played_on_ladder == [75, 75, 50, 50]
}

// A Duration ends at 320,255,973 hours, and this playtest takes a few hundred more.
test "a playtest that outlasts 36,000 years ends with its report, and its true time" {
  plan = Plan { ..small, variants: 3, stages: 1, first_batch: 20 }
  worst = NetworkFaults { lost: 75, repeated: 75, late: 75 }
  conditions = Conditions { machines: 1, crashes: 75, network: worst }
  terms = each(none, Terms { leaders: 3, budget: 180 })
  (early, _) = run_with_log(plan, conditions, terms)
  (late, _) = run_with_log(plan, Conditions { ..conditions, start: Time(1h * 320_255_973) }, terms)

  hours = early.elapsed.since(Time(0s)) / 1h
  expect hours > 1
  expect report.write(late, 3)
    == report.write(early, 3).replace("time: {hours}:", "time: {320_255_973 + hours}:")
}

type Bits = Int where 20 <= it <= 120

// A clock that runs out is likely to do so at a power of two, so each run starts just before one.
test "any office does the same things, at the same intervals, however late it starts" (
  seed: u32,
  bits: Bits,
  machines: UpTo<16>,
  faults: (Chance, Chance, Chance, Chance),
  has_final: Bool,
) {
  (crashes, lost, repeated, late) = faults
  plan = Plan { seed, variants: 6, stages: 2, first_batch: 40, keep_one_in: 2 }
  conditions = Conditions { machines, crashes, network: NetworkFaults { lost, repeated, late } }
  terms = if has_final { Terms { leaders: 3, budget: 1000 } } else { none }
  start = Time { micros: i128(1) << bits }.plus(-1s)
  (early, early_log) = run_with_log(plan, conditions, terms)
  (later, later_log) = run_with_log(plan, Conditions { ..conditions, start }, terms)

  expect later_log.map(entry => Entry { ..entry, time: Time(entry.time.since(start)) }) == early_log
  expect Playtest { ..later, elapsed: Time(later.elapsed.since(start)) } == early
}
