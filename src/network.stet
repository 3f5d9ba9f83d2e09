// The simulated office network, which loses, repeats, delays and so reorders messages.
import random

// The faults multiply. With all of them at 75, one round takes thousands of tries to get through,
// and at 90 it takes a million, so that an ordinary playtest would seem to hang.
pub type Percent = Int where 0 <= it <= 75

// Each is the chance that it happens to a message.
pub data NetworkFaults { lost: Percent = 0, repeated: Percent = 0, late: Percent = 0 }

pub data Traffic { sent: Int = 0, lost: Int = 0, repeated: Int = 0, late: Int = 0 }

pub type Network { faults: NetworkFaults, rng: random.Rng, pub readonly traffic: Traffic }

pub fn Network.new(faults: NetworkFaults, take rng: random.Rng) -> Network {
  Network { faults, rng, traffic: Traffic {} }
}

pub fn happens(chance: Percent, edit rng: random.Rng) -> Bool { rng.below(100) < chance }

// Decides the fate of one message, and returns how long each copy of it takes to arrive.
pub fn Network.send(edit self) -> List<Duration> {
  @traffic.sent += 1
  if happens(@faults.lost, edit @rng) {
    @traffic.lost += 1
    return []
  }

  is_late = happens(@faults.late, edit @rng)
  if is_late { @traffic.late += 1 }
  var delays: List<Duration> = [if is_late { @long_delay() } else { @short_delay() }]
  if happens(@faults.repeated, edit @rng) {
    @traffic.repeated += 1
    delays.push(@long_delay())
  }

  delays
}

fn Network.short_delay(edit self) -> Duration { Duration.from_ms(@rng.between(1, 20)) }

// This can outlast a lease, and even a whole batch.
fn Network.long_delay(edit self) -> Duration { Duration.from_ms(@rng.between(1000, 90_000)) }

test "without faults, each message arrives once and soon" {
  var network = Network(NetworkFaults {}, random.new(1))
  for _ in 0..1000 { expect network.send() is [delay] and 1ms <= delay <= 20ms }
  expect network.traffic == Traffic { sent: 1000 }
}

test "a late message takes from 1 to 90 seconds, so it can outlast a lease" {
  var network = Network(NetworkFaults { late: 75, repeated: 75 }, random.new(1))
  var late = List<Duration>()
  for _ in 0..1000 { late.append(network.send().filter(delay => delay > 20ms)) }
  late.sort()
  expect 1s <= late[0] < 2s and 89s < late[late.size - 1] <= 90s
}

test "faults come at their rates, and are counted" {
  var network = Network(NetworkFaults { lost: 50, repeated: 20, late: 10 }, random.new(1))
  var fates = List<List<Duration>>()
  for _ in 0..10_000 { fates.push(network.send()) }
  traffic = network.traffic
  expect traffic.lost == fates.count(delays => delays.is_empty())
  expect traffic.repeated == fates.count(delays => delays.size == 2)
  expect traffic.late == fates.count(delays => delays.first() is some(delay) and delay >= 1s)
  expect 4800 < traffic.lost < 5200 and 900 < traffic.repeated < 1100 and 430 < traffic.late < 570
}
