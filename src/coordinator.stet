// The rules that the coordinator follows. It keeps the ladder and then any final, and leases each
// unfinished batch to a machine. Leases only save work: the counts stay right even if two machines
// play one batch.
import random
import ./clock { Time }
import ./final { Final, Terms }
import ./ladder { Ladder, Plan }
import ./messages { Batch, MachineId, Order, Report, Request }
import ./stage { Promotion }
import ./tally { Tally }
import ./variants { Variant }

// A batch may move to another machine once its holder has been silent for this long.
const lease_time = 30s

type Lease { holder: MachineId, game_time: Duration, expires: Time }

pub type Coordinator {
  pub readonly ladder: Ladder,
  pub readonly terms: Terms?,  // Without these, there's no final.
  pub readonly final: Final? = none,
  starting_order: List<Variant>,
  leases: Map<Variant, Lease> = Map(),
}
  // Each of the playtest's variants has a place in the starting order.
  claim every variant in 0..@ladder.plan.variants { @starting_order.has(variant) }

  // A final starts just when the ladder ends, with the finalists and the budget that were asked
  // for.
  claim (@final is not none) == (@terms is not none and @ladder.is_complete())
  claim if @final is some(final) and @terms is some(terms) {
    final.entrants == terms.entrants(@ladder.standings()) and final.budget == terms.budget
  }

pub type Decision =
  | ranked(stage: Size, tally: Tally)
  | promoted(stage: Size, promotion: Promotion)
  | finished_heat(heat: Size, tally: Tally)
  | put_out(heat: Size, variant: Variant)
  | assigned(Batch)
  | moved(variant: Variant, from: MachineId)

// The order goes to the machine that reported. The decisions are only for onlookers.
pub data Response { order: Order? = none, decisions: List<Decision> = [] }

// The variants start in a random order, or the first promotions would all go to the mildest.
pub fn Coordinator.new(plan: Plan, edit rng: random.Rng, take terms: Terms? = none) -> Coordinator {
  claim result.ladder.plan == plan and result.terms == terms

  var starting_order = List<Variant>()
  for variant in 0..plan.variants {
    invariant every earlier in 0..variant { starting_order.has(earlier) }

    starting_order.push(variant)
  }

  rng.shuffle(edit starting_order)
  Coordinator { ladder: Ladder(plan), terms, starting_order }
}

spec fn Coordinator.is_held_by_another(
  self,
  now: Time,
  sender: MachineId,
  variant: Variant,
) -> Bool {
  @leases.get(variant) is some(lease) and lease.holder != sender and now < lease.expires
}

spec fn Coordinator.is_from_finished_batch(self, tally: Tally) -> Bool {
  if @final is some(final) {
    not final.has_unfinished_batch_for(tally)
  } else {
    any rung in @ladder.stages {
      tally.games <= rung.games and rung.has_finished(tally.variant)
    }
  }
}

pub fn Coordinator.receive(edit self, now: Time, sender: MachineId, report: Report) -> Response {
  claim @ladder.continues(old @ladder) and @terms == old @terms

  // Nothing that happens in the final changes the ladder.
  claim if old @final is not none { @ladder == old @ladder }

  // Games that are still needed count, whoever holds the batch by now.
  claim if report.tally() is some(tally) and (old @ladder).needs(tally) {
    @ladder.trials[tally.variant].saved == tally
  }

  claim if report.tally() is some(tally) and old @final is some(before) and before.needs(tally) {
    @final is some(after) and after.has_saved(tally)
  }

  // An order is only meant for the batch, or the request, that the report was about.
  claim if result.order is some(order) { order.free_since() == report.free_since() }

  // A machine that reports progress plays on just if its batch is unfinished and leased to it.
  claim if report is :progress(tally, free_since) {
    is_holder = (old @leases).get(tally.variant) is some(lease) and lease.holder == sender
    if is_holder and not @is_from_finished_batch(tally) {
      result.order is none
    } else {
      result.order == :stop(free_since)
    }
  }

  // A batch resumes the saved tally, and ends with the stage that the variant was promoted to.
  claim if result.order is some(:play(batch, _)) and @final is none {
    trial = @ladder.trials[batch.tally.variant]
    batch.tally == trial.saved and batch.goal == @ladder.stages[trial.stage].games
  }

  // In the final, it's for one that's still in, and ends with a heat that fits the budget.
  claim if result.order is some(:play(batch, _)) and @final is some(final) {
    not final.is_over() and final.next.saved.has(batch.tally) and batch.goal == final.next.games
  }

  // A free machine only goes without work if every unfinished batch was, and is, leased to another.
  claim if report is :ready(_) and result.order is not some(:play(_, _)) {
    every variant, trial in @ladder.trials {
      @ladder.stages[trial.stage].has_finished(variant)
        or (@is_held_by_another(now, sender, variant)
          and (old self).is_held_by_another(now, sender, variant))
    }
  }

  claim if report is :ready(_) and result.order is not some(:play(_, _)) and @final is some(final) {
    final.is_over() or every entry in final.next.saved {
      entry.games == final.next.games
        or (@is_held_by_another(now, sender, entry.variant)
          and (old self).is_held_by_another(now, sender, entry.variant))
    }
  }

  var decisions = List<Decision>()
  order = match report {
    :progress(tally, free_since) => {
      @record(tally, edit decisions)
      if @renew(now, sender, tally) { none } else { Order.stop(free_since) }
    }
    :ready(request) => {
      if request.finished is some(tally) { @record(tally, edit decisions) }
      @assign(now, sender, request, edit decisions)
    }
  }

  Response { order, decisions }
}

fn Coordinator.record(edit self, tally: Tally, edit decisions: List<Decision>) {
  claim @is_from_finished_batch(tally) or identical(@leases, old @leases)

  finishes_batch = @save(tally, edit decisions)
  if finishes_batch { _ = @leases.swap_remove(tally.variant) }
}

// Returns false if the batch isn't the sender's any more. The sender may hold the same variant's
// next batch, and still be playing one that's finished.
fn Coordinator.renew(edit self, now: Time, sender: MachineId, progress: Tally) -> Bool {
  lease = @leases.get(progress.variant) else return false
  if lease.holder != sender or @has_finished_batch_of(progress) { return false }
  @leases[progress.variant] = Lease { ..lease, expires: now.plus(lease_time) }
  true
}

// If there's no work, there's no answer, and the machine asks again later.
fn Coordinator.assign(
  edit self,
  now: Time,
  sender: MachineId,
  request: Request,
  edit decisions: List<Decision>,
) -> Order? {
  // However late it is, a batch goes out with a lease that's still to expire.
  claim if result is some(:play(batch, _)) {
    @leases.get(batch.tally.variant) is some(lease)
      and lease.holder == sender
      and now < lease.expires
  }

  batch = try @choose(now, sender, request.game_time)
  variant = batch.tally.variant
  lease = Lease { holder: sender, game_time: request.game_time, expires: now.plus(lease_time) }
  if @leases.put(variant, lease) is some(earlier) and earlier.holder != sender {
    decisions.push(:moved(variant, earlier.holder))
  }

  decisions.push(:assigned(batch))
  :play(batch, request.free_since)
}

// Why a machine may have a batch. An earlier case is served first.
type Opening =
  | already_held  // The machine has crashed, or its order was lost.
  | unheld
  | held_by_slower  // This is last, so a slow machine keeps its batch while there's other work.

fn Coordinator.opening(
  self,
  now: Time,
  sender: MachineId,
  game_time: Duration,
  variant: Variant,
) -> Opening? {
  lease = @leases.get(variant) else return :unheld
  if lease.holder == sender { return :already_held }
  if now >= lease.expires { return :unheld }

  // A move wastes a round, so it's only worth it for a machine that's much quicker.
  if game_time * 2 < lease.game_time { :held_by_slower } else { none }
}

// With the same opening, the batch with the most games goes first. On the ladder that's one of the
// latest stage, so new variants come last.
fn Coordinator.choose(self, now: Time, sender: MachineId, game_time: Duration) -> Batch? {
  claim if result is some(chosen) { @is_unfinished(chosen) }

  // There's no work only if other machines hold all of it.
  claim if result is none and @final is some(final) {
    every batch in final.batches() { @is_held_by_another(now, sender, batch.tally.variant) }
  }

  claim if result is none and @final is none {
    every variant, trial in @ladder.trials {
      @ladder.stages[trial.stage].has_finished(variant) or @is_held_by_another(now, sender, variant)
    }
  }

  var best: Offer? = none
  @for_each_batch(batch => {
    opening = @opening(now, sender, game_time, batch.tally.variant) else return
    priority = (Int(opening), -batch.tally.games)
    if best is not some(offer) or priority < offer.priority { best = Offer { batch, priority } }
  })

  prove if best is none and @final is none {
    every variant in @ladder.unpaused(@starting_order) { @is_held_by_another(now, sender, variant) }
  }

  best?.batch
}

spec fn Coordinator.is_unfinished(self, batch: Batch) -> Bool {
  if @final is some(final) {
    final.batches().has(batch)
  } else {
    @ladder.trials.get(batch.tally.variant) is some(trial)
      and batch.tally == trial.saved
      and batch.goal == @ladder.stages[trial.stage].games
  }
}

type Offer { batch: Batch, priority: (Int, Int) }

// The leases are the same for the ladder and the final. All that differs between them is below.

pub fn Coordinator.is_done(self) -> Bool {
  if @final is some(final) { final.is_over() } else { @ladder.is_complete() }
}

// Visits the unfinished batches, in the order that breaks a tie between them. Listing the ladder's
// at every request for work would be slower.
fn Coordinator.for_each_batch(self, visit: fn(Batch)) {
  if @final is some(final) {
    for batch in final.batches() { visit(batch) }
  } else {
    for variant in @ladder.unpaused(@starting_order) { visit(@ladder.batch(variant)) }
  }
}

fn Coordinator.has_finished_batch_of(self, tally: Tally) -> Bool {
  claim result == @is_from_finished_batch(tally)

  if @final is some(final) {
    final.has_finished_batch_of(tally)
  } else {
    @ladder.has_finished_batch_of(tally)
  }
}

// Returns true if the tally finishes its batch, which is also the only time that anything is
// decided.
fn Coordinator.save(edit self, tally: Tally, edit decisions: List<Decision>) -> Bool {
  claim if result { @is_from_finished_batch(tally) }

  if edit @final is some(final) {
    :finished(heat, out) = final.record(tally) else return false
    decisions.push(:finished_heat(heat, tally))
    for entry in out { decisions.push(:put_out(heat, entry.variant)) }
  } else {
    :finished(at, promotions) = @ladder.record(tally) else return false
    decisions.push(:ranked(at, tally))
    for promotion in promotions { decisions.push(:promoted(at, promotion)) }
    if @terms is some(terms) and @ladder.is_complete() { @final = Final(@ladder, terms) }
  }

  true
}
