// Runs the coordinator and the machines on the simulated network. They share nothing but messages.
import random
import ./clock { Time }
import ./coordinator { Coordinator, Decision }
import ./final { Final, Terms }
import ./ladder { Ladder, Plan }
import ./machine { Machine }
import ./messages { MachineId, Order, Report }
import ./network { Network, NetworkFaults, Percent, Traffic }
import ./timeline { Timeline }
import ./variants { Variant }

// More machines than variants could never all be busy.
pub type MachineCount = Int where 1 <= it <= variants.catalog_size

pub data Conditions {
  machines: MachineCount,
  crashes: Percent = 0,  // The chance that a machine crashes as it's about to send a message.
  network: NetworkFaults = NetworkFaults {},

  // When the machines are first switched on. A late start lets a test reach the times of a very
  // long playtest without playing one.
  start: Time = Time(0s),
}

pub type Event =
  | played(variant: Variant, first_game: Size, games: Size)
  | crashed
  | restarted
  | decided(Decision)  // The coordinator decided this on hearing from the machine.

pub data Entry { time: Time, machine: MachineId, event: Event }

// What the work cost. No node knows all of this, since a crash takes its games with it.
pub data Costs {
  // For each variant, these include games that were lost or played twice.
  games_played_on_ladder: List<Int>,
  games_played_in_final: List<Int> = [],
  crashes: Int = 0,
  moves: Int = 0,
}

pub data Playtest {
  ladder: Ladder,
  final: Final? = none,
  costs: Costs,
  traffic: Traffic,
  elapsed: Time,
}

type Due =
  | wake(MachineId)
  | restart(MachineId)
  | report(MachineId, Report)
  | order(MachineId, Order)

// A desk has no machine while that is down.
type Desk { game_time: Duration, machine: Machine? }

type Office {
  coordinator: Coordinator,
  desks: List<Desk>,
  network: Network,
  timeline: Timeline<Due>,
  crash_chance: Percent,
  rng: random.Rng,
  unseen: List<Entry> = [],
}

// Runs a whole playtest, and shows each event to `observe` as it happens. It can't read the real
// clock or real random numbers, so the same plan and conditions give the same run.
pub fn run<E>(
  plan: Plan,
  conditions: Conditions,
  observe: fn(Entry) fails E,
  terms: Terms? = none,
) -> Playtest uses nothing {
  claim if succeeds { result.ladder.is_complete() and result.ladder.plan == plan }

  // There's a final just if one was asked for, and it's played to its end on those terms.
  claim if succeeds { (result.final is none) == (terms is none) }
  claim if succeeds and result.final is some(final) and terms is some(asked) {
    final.is_over()
      and final.budget == asked.budget
      and final.entrants == asked.entrants(result.ladder.standings())
  }

  var office = Office(plan, conditions, terms)
  zeros = List.filled(plan.variants, 0)
  var costs = Costs { games_played_on_ladder: zeros, games_played_in_final: zeros }
  while not office.coordinator.is_done() {
    office.step()
    for entry in office.unseen {
      costs.count(entry.event, office.coordinator.ladder)
      observe(entry)
    }

    office.unseen.clear()
  }

  Playtest {
    ladder: office.coordinator.ladder,
    final: office.coordinator.final,
    costs,
    traffic: office.network.traffic,
    elapsed: office.timeline.now,
  }
}

fn Costs.count(edit self, event: Event, ladder: Ladder) {
  match event {
    // A round of a ladder batch is the ladder's, even if it ends after the final has started.
    :played(variant, first_game, games) => if first_game < ladder.goal(variant) {
      @games_played_on_ladder[variant] += games
    } else {
      @games_played_in_final[variant] += games
    }
    :crashed => @crashes += 1
    :decided(:moved(_, _)) => @moves += 1
    :restarted | :decided(_) => {}
  }
}

fn Office.new(plan: Plan, conditions: Conditions, terms: Terms? = none) -> Office {
  // The dice use only seeds from 0 up, so these numbers are unrelated to any game's.
  var rng = random.new(-1 - Int(plan.seed)), timeline = Timeline.new<Due>(), desks = List<Desk>()
  coordinator = Coordinator(plan, edit rng, terms)
  network = Network(conditions.network, random.new(rng.next()))
  for id in 0..conditions.machines {
    game_time = draw_game_time(id, edit rng)
    desks.push(Desk { game_time, machine: Machine.boot(game_time, conditions.start) })
    timeline.schedule(conditions.start, :wake(id))
  }

  Office { coordinator, desks, network, timeline, crash_chance: conditions.crashes, rng }
}

// Every fourth machine is an old one, and ten times as slow.
fn draw_game_time(id: MachineId, edit rng: random.Rng) -> Duration {
  Duration.from_ms(rng.between(40, 100)) * if id % 4 == 3 { 10 } else { 1 }
}

fn Office.step(edit self) {
  due = @timeline.advance() else panic("each machine always has a wake or a restart due")
  match due {
    :wake(id) => @wake(id)
    :restart(id) => @restart(id)
    :report(id, report) => @deliver_report(id, report)
    :order(id, order) => @deliver_order(id, order)
  }
}

fn Office.wake(edit self, id: MachineId) {
  now = @timeline.now
  var machine = @desks[id].machine else return
  if machine.wake_at != now { return }  // An order or a crash has changed its plans.

  if machine.activity is :playing(batch, _) {
    @note(id, :played(batch.tally.variant, batch.tally.games, batch.round_size()))
  }

  report = machine.wake(now)
  if network.happens(@crash_chance, edit @rng) { return @crash(id) }
  @seat(id, machine)
  for delay in @network.send() { @timeline.schedule(now.plus(delay), :report(id, report)) }
}

fn Office.crash(edit self, id: MachineId) {
  @desks[id].machine = none
  outage = Duration.from_seconds(@rng.between(10, 120))
  @timeline.schedule(@timeline.now.plus(outage), :restart(id))
  @note(id, :crashed)
}

fn Office.restart(edit self, id: MachineId) {
  @seat(id, Machine.boot(@desks[id].game_time, @timeline.now))
  @note(id, :restarted)
}

fn Office.deliver_report(edit self, id: MachineId, report: Report) {
  response = @coordinator.receive(@timeline.now, id, report)
  for decision in response.decisions { @note(id, :decided(decision)) }
  order = response.order else return
  for delay in @network.send() {
    @timeline.schedule(@timeline.now.plus(delay), :order(id, order))
  }
}

fn Office.deliver_order(edit self, id: MachineId, order: Order) {
  var machine = @desks[id].machine else return
  machine.receive(@timeline.now, order)
  @seat(id, machine)
}

// Stores a machine's new state, and sets its alarm if that has changed.
fn Office.seat(edit self, id: MachineId, take machine: Machine) {
  if @desks[id].machine?.wake_at != machine.wake_at {
    @timeline.schedule(machine.wake_at, :wake(id))
  }

  @desks[id].machine = machine
}

fn Office.note(edit self, machine: MachineId, event: Event) {
  @unseen.push(Entry { time: @timeline.now, machine, event })
}
