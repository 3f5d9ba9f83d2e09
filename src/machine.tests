fn played(games: Size) -> Tally {
  var tally = Tally(1, 7)
  tally.play_until(games)
  tally
}

// It booted at 0s, and at 1s was told to take variant 7 from 10 games to 40.
fn resumed() -> Machine {
  var machine = Machine.boot(100ms, 0s)
  _ = machine.wake(0s)
  machine.receive(1s, :play(Batch { tally: played(10), goal: 40 }, 0s))
  machine
}

test "a free machine keeps asking for work" {
  var machine = Machine.boot(100ms, 5s)
  for now in [5s, 8s, 11s] {
    expect machine.wake_at == now
    expect machine.wake(now) is :ready(Request { free_since: since, finished: none, .. })
      and since == 5s
  }
}

test "a machine resumes a tally, reports each round, and repeats its last report" {
  var machine = resumed()
  expect machine.wake_at == 3.5s
  expect machine.wake(3.5s) == :progress(played(35), 0s)
  expect machine.wake_at == 4s
  for now in [4s, 7s] {
    expect machine.wake(now) is :ready(request) and request.finished == played(40)
  }
}

test "a repeated order is ignored, during its batch and after it" {
  var machine = resumed()
  for _ in 0..each(0..3) { _ = machine.wake(machine.wake_at) }
  before = copy machine
  machine.receive(machine.wake_at, :play(Batch { tally: played(10), goal: 40 }, 0s))
  expect machine == before
}

test "a machine stops only the batch that it's told to" {
  var machine = resumed()
  machine.receive(2s, :stop(0s))
  expect machine == Machine.boot(100ms, 2s)

  // It's given the same variant again, and then a copy of the old order arrives.
  machine.receive(3s, :play(Batch { tally: played(10), goal: 40 }, 2s))
  before = copy machine
  machine.receive(4s, :stop(0s))
  expect machine == before
  machine.receive(4s, :stop(2s))
  expect machine == Machine.boot(100ms, 4s)
}
