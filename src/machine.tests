import ./helpers { played }

// It booted at 0s, and at 1s was told to take variant 7 from 10 games to 40.
fn resumed() -> Machine {
  var machine = Machine.boot(100ms, Time(0s))
  _ = machine.wake(Time(0s))
  machine.receive(Time(1s), :play(Batch { tally: played(1, 7, 10), goal: 40 }, Time(0s)))
  machine
}

test "a free machine keeps asking for work" {
  var machine = Machine.boot(100ms, Time(5s))
  for now in [Time(5s), Time(8s), Time(11s)] {
    expect machine.wake_at == now
    expect machine.wake(now) is :ready(Request { free_since: since, finished: none, .. })
      and since == Time(5s)
  }
}

test "a machine resumes a tally, reports each round, and repeats its last report" {
  var machine = resumed()
  expect machine.wake_at == Time(3.5s)
  expect machine.wake(Time(3.5s)) == :progress(played(1, 7, 35), Time(0s))
  expect machine.wake_at == Time(4s)
  for now in [Time(4s), Time(7s)] {
    expect machine.wake(now) is :ready(request) and request.finished == played(1, 7, 40)
  }
}

test "a repeated order is ignored, during its batch and after it" {
  var machine = resumed()
  for _ in 0..each(0..3) { _ = machine.wake(machine.wake_at) }
  before = copy machine
  machine.receive(machine.wake_at, :play(Batch { tally: played(1, 7, 10), goal: 40 }, Time(0s)))
  expect machine == before
}

test "a machine stops only the batch that it's told to" {
  var machine = resumed()
  machine.receive(Time(2s), :stop(Time(0s)))
  expect machine == Machine.boot(100ms, Time(2s))

  // It's given the same variant again, and then a copy of the old order arrives.
  machine.receive(Time(3s), :play(Batch { tally: played(1, 7, 10), goal: 40 }, Time(2s)))
  before = copy machine
  machine.receive(Time(4s), :stop(Time(0s)))
  expect machine == before
  machine.receive(Time(4s), :stop(Time(2s)))
  expect machine == Machine.boot(100ms, Time(4s))
}
