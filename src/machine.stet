// The rules that an office machine follows. It keeps nothing on disk, so a crash leaves a new one.
import ./clock { Time }
import ./messages { Batch, Order, Report, Request }
import ./tally { Tally }

const ask_interval = 3s

pub type Activity = asking(Request) | playing(batch: Batch, free_since: Time)

pub type Machine {
  game_time: Duration,
  pub readonly activity: Activity,
  pub readonly wake_at: Time,  // When its round ends, or it next asks for work.
}
  // It tells the coordinator its true speed, which decides whether its batch moves.
  claim if @activity is :asking(request) { request.game_time == @game_time }
  claim every method { @game_time == old @game_time }

pub fn Machine.boot(game_time: Duration, now: Time) -> Machine {
  request = Request { free_since: now, game_time, finished: none }
  Machine { game_time, activity: :asking(request), wake_at: now }
}

fn Machine.free_since(self) -> Time {
  match @activity {
    :asking(request) => request.free_since
    :playing(_, free_since) => free_since
  }
}

fn Machine.start_round(edit self, now: Time, batch: Batch) {
  @activity = :playing(batch, @free_since())
  @wake_at = now.plus(@game_time * batch.round_size())
}

// Call this at `wake_at`. It returns the message to send.
pub fn Machine.wake(edit self, now: Time) -> Report {
  // A round takes the batch's own tally further, and never past the batch's end.
  claim if old @activity is :playing(batch, _) {
    result.tally() is some(tally)
      and batch.tally.is_start_of(tally)
      and batch.tally.games < tally.games <= batch.goal
  }

  // The answer will repeat this time, so the machine will heed it if it hasn't moved on by then.
  claim result.free_since() == @free_since()

  // However late it is, the machine will wake again.
  claim if @game_time > 0s { @wake_at > now }

  match @activity {
    :asking(request) => {
      @wake_at = now.plus(ask_interval)
      :ready(request)
    }
    :playing(batch, _) => @play_round(now, batch)
  }
}

// The machine doesn't wait to hear that a report has arrived, since the next one covers its games.
fn Machine.play_round(edit self, now: Time, batch: Batch) -> Report {
  var tally = batch.tally
  tally.play_until(tally.games + batch.round_size())
  if tally.games < batch.goal {
    @start_round(now, Batch { ..batch, tally })
    return :progress(tally, @free_since())
  }

  request = Request { free_since: now, game_time: @game_time, finished: tally }
  @activity = :asking(request)
  @wake_at = now.plus(ask_interval)
  :ready(request)
}

pub fn Machine.receive(edit self, now: Time, order: Order) {
  // An order that's meant for an older batch changes nothing.
  claim if order.free_since() != (old self).free_since() { self == old self }

  // A free machine takes up the batch that answers its request.
  claim if old @activity is :asking(request)
      and order is :play(batch, free_since)
      and free_since == request.free_since {
    @activity == :playing(batch, free_since)
  }

  if order.free_since() != @free_since() { return }
  match order {
    :play(batch, _) => if @activity is :asking(_) { @start_round(now, batch) }
    :stop(_) => if @activity is :playing(_, _) { self = Machine.boot(@game_time, now) }
  }
}
