// The stages end at 10 and 30 games.
fn coordinator_of(count: ladder.VariantCount) -> Coordinator {
  var rng = random.new(1)
  plan = Plan { seed: 1, variants: count, stages: 2, first_batch: 10, keep_one_in: 2 }
  Coordinator(plan, edit rng)
}

fn played(batch: Batch, games: Size) -> Tally {
  var tally = batch.tally
  tally.play_until(games)
  tally
}

// Each machine takes 100ms over a game, apart from these.
const twice_as_quick = 8
const quickest = 9

fn Coordinator.ask(edit self, now: Duration, sender: MachineId, finished: Tally? = none) -> Batch? {
  game_time = if sender == quickest {
    49ms
  } else if sender == twice_as_quick {
    50ms
  } else {
    100ms
  }

  response = @receive(now, sender, :ready(Request { free_since: now, game_time, finished }))
  if response.order is some(:play(batch, _)) { batch } else { none }
}

fn Coordinator.start(edit self, sender: MachineId) -> Batch {
  @ask(0s, sender) else panic("there's a variant left to start")
}

test "each machine gets its own variant, until none is left" {
  var coordinator = coordinator_of(2)
  expect coordinator.start(0).tally.variant != coordinator.start(1).tally.variant
  expect coordinator.ask(0s, 2) is none
}

test "a machine that has restarted resumes its own batch from the saved tally" {
  var coordinator = coordinator_of(3)
  batch = coordinator.start(0)
  expect coordinator.receive(1s, 0, :progress(played(batch, 4))) == Response {}
  expect coordinator.ask(2s, 0) == Batch { tally: played(batch, 4), goal: 10 }
}

test "a silent machine's batch moves, and its late report counts once" {
  var coordinator = coordinator_of(1)
  batch = coordinator.start(0)
  _ = coordinator.receive(10s, 0, :progress(played(batch, 4)))
  expect coordinator.ask(39s, 1) is none
  expect coordinator.ask(40s, 1) == Batch { tally: played(batch, 4), goal: 10 }

  expect coordinator.receive(41s, 0, :progress(played(batch, 8))).order == :stop(0)
  expect coordinator.receive(42s, 1, :progress(played(batch, 6))).order is none
  expect coordinator.ladder.trials[0].saved == played(batch, 8)
  expect not coordinator.ladder.is_complete()

  for sender in [1, 0, 1] {
    expect coordinator.ask(43s, sender, played(batch, 10)) is none
  }

  expect coordinator.ladder.stages[0].finished == [played(batch, 10)]
  expect coordinator.ladder.is_complete()
}

test "a promoted variant resumes before a new one starts, while a slow one is still out" {
  var coordinator = coordinator_of(9)
  _slow = coordinator.start(0)
  first = coordinator.start(1)
  second = coordinator.start(2)
  expect coordinator.ask(1s, 1, played(first, 10)) is some(fresh) and fresh.tally.games == 0
  expect coordinator.ask(1s, 2, played(second, 10))
    == Batch { tally: coordinator.ladder.stages[0].ranking()[0], goal: 30 }
}

test "a much quicker machine takes a batch over, but only when there's nothing else to do" {
  var coordinator = coordinator_of(2)
  slow = coordinator.start(0)
  other = coordinator.start(quickest)
  expect other.tally.variant != slow.tally.variant

  _ = coordinator.receive(1s, 0, :progress(played(slow, 4)))
  expect coordinator.ask(1s, twice_as_quick) is none
  expect coordinator.ask(2s, quickest, played(other, 10))
    == Batch { tally: played(slow, 4), goal: 10 }
  expect coordinator.receive(3s, 0, :progress(played(slow, 6))).order == :stop(slow.tally.variant)
  expect coordinator.ask(3s, 0) is none
}
