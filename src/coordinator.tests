import ./helpers { played }

// The stages end at 10 and 30 games.
fn coordinator_of(count: ladder.VariantCount) -> Coordinator {
  var rng = random.new(1)
  plan = Plan { seed: 1, variants: count, stages: 2, first_batch: 10, keep_one_in: 2 }
  Coordinator(plan, edit rng)
}

fn Batch.tally_at(self, games: Size) -> Tally { played(@tally.seed, @tally.variant, games) }

// Each machine takes 100ms over a game, apart from these.
const twice_as_quick = 8
const quickest = 9

fn Coordinator.ask(edit self, now: Time, sender: MachineId, finished: Tally? = none) -> Batch? {
  game_time = if sender == quickest {
    49ms
  } else if sender == twice_as_quick {
    50ms
  } else {
    100ms
  }

  response = @receive(now, sender, :ready(Request { free_since: now, game_time, finished }))
  if response.order is some(:play(batch, _)) { batch } else { none }
}

fn Coordinator.start(edit self, sender: MachineId) -> Batch {
  @ask(Time(0s), sender) else panic("there's a variant left to start")
}

test "each machine gets its own variant, until none is left" {
  var coordinator = coordinator_of(2)
  expect coordinator.start(0).tally.variant != coordinator.start(1).tally.variant
  expect coordinator.ask(Time(0s), 2) is none
}

test "a machine that has restarted resumes its own batch from the saved tally" {
  var coordinator = coordinator_of(3)
  batch = coordinator.start(0)
  expect coordinator.receive(Time(1s), 0, :progress(batch.tally_at(4), Time(0s))) == Response {}
  expect coordinator.ask(Time(2s), 0) == Batch { tally: batch.tally_at(4), goal: 10 }
}

test "a silent machine's batch moves, and its late report counts once" {
  var coordinator = coordinator_of(1)
  batch = coordinator.start(0)
  _ = coordinator.receive(Time(10s), 0, :progress(batch.tally_at(4), Time(0s)))
  expect coordinator.ask(Time(39s), 1) is none
  expect coordinator.ask(Time(40s), 1) == Batch { tally: batch.tally_at(4), goal: 10 }

  expect coordinator.receive(Time(41s), 0, :progress(batch.tally_at(8), Time(0s))).order
    == :stop(Time(0s))
  expect coordinator.receive(Time(42s), 1, :progress(batch.tally_at(6), Time(0s))).order is none
  expect coordinator.ladder.trials[0].saved == batch.tally_at(8)
  expect not coordinator.ladder.is_complete()

  for sender in [1, 0, 1] {
    expect coordinator.ask(Time(43s), sender, batch.tally_at(10)) is none
  }

  expect coordinator.ladder.stages[0].finished == [batch.tally_at(10)]
  expect coordinator.ladder.is_complete()
}

test "a promoted variant resumes before a new one starts, while a slow one is still out" {
  var coordinator = coordinator_of(9)
  _slow = coordinator.start(0)
  first = coordinator.start(1)
  second = coordinator.start(2)
  expect coordinator.ask(Time(1s), 1, first.tally_at(10)) is some(fresh) and fresh.tally.games == 0
  expect coordinator.ask(Time(1s), 2, second.tally_at(10))
    == Batch { tally: coordinator.ladder.stages[0].ranking()[0], goal: 30 }
}

test "a much quicker machine takes a batch over, but only when there's nothing else to do" {
  var coordinator = coordinator_of(2)
  slow = coordinator.start(0)
  other = coordinator.start(quickest)
  expect other.tally.variant != slow.tally.variant

  _ = coordinator.receive(Time(1s), 0, :progress(slow.tally_at(4), Time(0s)))
  expect coordinator.ask(Time(1s), twice_as_quick) is none
  expect coordinator.ask(Time(2s), quickest, other.tally_at(10))
    == Batch { tally: slow.tally_at(4), goal: 10 }
  expect coordinator.receive(Time(3s), 0, :progress(slow.tally_at(6), Time(0s))).order
    == :stop(Time(0s))
  expect coordinator.ask(Time(3s), 0) is none
}

// The variants in the order that free machines are given them.
fn starts(count: ladder.VariantCount, seed: Int) -> List<Int> {
  var rng = random.new(seed), order = List<Int>()
  plan = Plan { seed: 1, variants: count, stages: 1, first_batch: 10, keep_one_in: 2 }
  var coordinator = Coordinator(plan, edit rng)
  for sender in 0..count { order.push(coordinator.start(10 + sender).tally.variant) }
  order
}

test "new variants start in any order, each as likely as the next" {
  var times = Map<List<Int>, Int>()
  for seed in 0..2400 { times.increment(starts(4, seed)) }
  expect times.size == 24
  expect times.all((order, count) => order.sorted() == [0, 1, 2, 3] and 60 < count < 140)
}

test "the first variants to start come from all over the catalog" {
  first_third = starts(324, each(1..=5))[..108].map(variant => variant / 108)
  for third in 0..3 { expect 24 <= first_third.count(each => each == third) <= 48 }
}

// Its stages end at 1, 3 and 7 games, and it has heard these reports from a machine with no lease.
// After one game all gaps tie, so variants rank by number.
fn coordinator_after(reports: [(Variant, Size)]) -> Coordinator {
  var rng = random.new(1)
  plan = Plan { seed: 1, variants: 8, stages: 3, first_batch: 1, keep_one_in: 2 }
  var coordinator = Coordinator(plan, edit rng)
  for (variant, games) in reports {
    _ = coordinator.receive(Time(0s), 7, progress(variant, games))
  }

  coordinator
}

fn progress(variant: Variant, games: Size) -> Report {
  :progress(played(1, variant, games), Time(0s))
}

test "unheld batches go out by latest stage, and then by most games" {
  first_stage: List<(Variant, Size)> = List.filled_by(8, variant => (variant, 1))
  var coordinator = coordinator_after(first_stage + [(0, 3), (1, 3), (each(2, 3), 2)])
  batches = List.filled_by(3, sender => coordinator.start(sender))
  expect batches.map(batch => (Int(batch.tally.games), Int(batch.goal))) == [(3, 7), (2, 3), (1, 3)]
}

test "a machine gets the batch that it held before one of a later stage, and that's no move" {
  var coordinator = coordinator_after([])
  held = coordinator.start(0)
  for step in 1..=2 {
    _ = coordinator.receive(Time(1s), 7, progress((held.tally.variant + step) % 8, 1))
  }

  expect coordinator.ladder.stages[0].promotions.size == 1

  request = Request { free_since: Time(2s), game_time: 100ms, finished: none }
  expect coordinator.receive(Time(2s), 0, :ready(request))
    == Response { order: :play(held, Time(2s)), decisions: [:assigned(held)] }
}

test "a lease lasts 30 seconds, and then its batch goes out before a new variant" {
  var coordinator = coordinator_of(9)
  batch = coordinator.start(0)
  _ = coordinator.receive(Time(0s), 0, :progress(batch.tally_at(4), Time(0s)))
  unreported = coordinator.start(1)
  for sender in 2..5 {
    expect coordinator.ask(Time(29.999s), sender) is some(fresh)
      and fresh != unreported
      and fresh.tally.games == 0
  }

  expect coordinator.ask(Time(30s), 5) == Batch { tally: batch.tally_at(4), goal: 10 }
  expect coordinator.ask(Time(30s), 6) == unreported
}

test "finishing any stage frees the variant, and stops a machine that's still playing it" {
  var coordinator = coordinator_after([(0, 1), (1, 1), (2, 1), (3, 1)])
  for sender in 0..2 { expect coordinator.start(sender).goal == 3 }
  for variant in 0..2 { _ = coordinator.receive(Time(1s), 7, progress(variant, 3)) }

  expect coordinator.receive(Time(2s), each(0, 1), progress(0, 2)).order == :stop(Time(0s))
  expect coordinator.ask(Time(2s), 2)?.goal == 7
}

test "a machine that's still playing a finished batch is stopped, even if it holds the next one" {
  var coordinator = coordinator_of(2)
  batches = [coordinator.start(0), coordinator.start(1)]
  for batch in batches {
    _ = coordinator.receive(Time(1s), 7, :progress(batch.tally_at(10), Time(0s)))
  }

  promoted = coordinator.ladder.stages[0].promotions[0].variant
  sender = batches.find_where(batch => batch.tally.variant == promoted) else panic("it was started")

  // A copy of its first request arrives late, and it will ignore the answer.
  request = Request { free_since: Time(0s), game_time: 100ms, finished: none }
  expect coordinator.receive(Time(2s), sender, :ready(request)).order is some(:play(next, _))
    and next.goal == 30
  expect coordinator.receive(
    Time(3s),
    sender,
    :progress(batches[sender].tally_at(4), Time(0s)),
  ).order == :stop(Time(0s))
}

// Its stages end at 1, 3 and 7 games. #0 has finished the second and #1 only the first, so heat 1
// takes them to 6 games, and heat 2 to 12. So few games put nobody out.
fn coordinator_in_final(budget: final.Budget = 100) -> Coordinator {
  var rng = random.new(1)
  plan = Plan { seed: 1, variants: 2, stages: 3, first_batch: 1, keep_one_in: 2 }
  var coordinator = Coordinator(plan, edit rng, Terms { leaders: 2, budget })
  for (variant, games) in [(0, 1), (1, 1), (0, 3)] {
    expect coordinator.final is none and not coordinator.is_done()
    _ = coordinator.receive(Time(0s), 7, progress(variant, games))
  }

  coordinator
}

test "the final starts when the ladder ends, and resumes the saved tallies" {
  var coordinator = coordinator_in_final()
  ladder = copy coordinator.ladder
  batches = [coordinator.start(0), coordinator.start(1)]
  expect batches.map(batch => batch.tally) == ladder.standings()
    and batches.all(each => each.goal == 6)

  // The first to finish waits for the other.
  expect coordinator.ask(Time(1s), 0, batches[0].tally_at(6)) is none
  expect coordinator.ask(Time(2s), 1, batches[1].tally_at(6))?.goal == 12
  expect coordinator.ladder == ladder and not coordinator.is_done()
}

test "a heat that's over the budget is given to nobody" {
  var coordinator = coordinator_in_final(7)
  expect coordinator.is_done() and coordinator.ask(Time(0s), 0) is none
}

test "a finalist plays on past the ends of stages that it never reached" {
  var coordinator = coordinator_in_final()
  _ = coordinator.start(0)
  expect coordinator.start(1).tally.variant == 1
  for games in [2, 4, 2, 3] {
    expect coordinator.receive(Time(1s), 1, progress(1, games)).order is none
  }
}

test "a machine that's still playing the ladder or an earlier heat is stopped, even if it holds the next" {
  var coordinator = coordinator_in_final()
  expect coordinator.start(0).tally.variant == 0
  expect coordinator.receive(Time(1s), 0, progress(0, 2)).order == :stop(Time(0s))

  for variant in 0..2 { _ = coordinator.receive(Time(2s), 7, progress(variant, 6)) }
  expect coordinator.ask(Time(2s), 0) is some(next) and next.tally.variant == 0 and next.goal == 12
  expect coordinator.receive(Time(3s), 0, progress(0, 5)).order == :stop(Time(0s))
  expect coordinator.receive(Time(3s), 0, progress(0, 7)).order is none
}

test "a finalist's batch moves from a silent machine, or to a much quicker one" {
  var coordinator = coordinator_in_final()
  batch = coordinator.start(0)
  _ = coordinator.start(1)
  _ = coordinator.receive(Time(1s), 0, progress(0, 4))
  expect coordinator.ask(Time(29s), twice_as_quick) is none

  (now, sender) = each((Time(31s), 2), (Time(2s), quickest))
  expect coordinator.ask(now, sender) == Batch { tally: batch.tally_at(4), goal: 6 }
  expect coordinator.receive(now, 0, progress(0, 5)).order == :stop(Time(0s))
}
