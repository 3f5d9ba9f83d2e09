// The rules that an office machine follows. It keeps nothing on disk, so a crash leaves a new one.
import ./messages { Batch, Order, Report, Request }
import ./tally { Tally }

const ask_interval = 3s

pub type Activity = asking(Request) | playing(Batch)

pub type Machine {
  game_time: Duration,
  pub readonly activity: Activity,
  pub readonly wake_at: Duration,  // When its round ends, or it next asks for work.
}
  // It tells the coordinator its true speed, which decides whether its batch moves.
  claim if @activity is :asking(request) { request.game_time == @game_time }
  claim every method { @game_time == old @game_time }

pub fn Machine.boot(game_time: Duration, now: Duration) -> Machine {
  request = Request { free_since: now, game_time, finished: none }
  Machine { game_time, activity: :asking(request), wake_at: now }
}

fn Machine.start_round(edit self, now: Duration, batch: Batch) {
  @activity = :playing(batch)
  @wake_at = now + @game_time * batch.round_size()
}

// Call this at `wake_at`. It returns the message to send.
pub fn Machine.wake(edit self, now: Duration) -> Report {
  // A round takes the batch's own tally further, and never past the batch's end.
  claim if old @activity is :playing(batch) {
    result.tally() is some(tally)
      and batch.tally.is_start_of(tally)
      and batch.tally.games < tally.games <= batch.goal
  }

  match @activity {
    :asking(request) => {
      @wake_at = now + ask_interval
      :ready(request)
    }
    :playing(batch) => @play_round(now, batch)
  }
}

// The machine doesn't wait to hear that a report has arrived, since the next one covers its games.
fn Machine.play_round(edit self, now: Duration, batch: Batch) -> Report {
  var tally = batch.tally
  tally.play_until(tally.games + batch.round_size())
  if tally.games < batch.goal {
    @start_round(now, Batch { ..batch, tally })
    return :progress(tally)
  }

  request = Request { free_since: now, game_time: @game_time, finished: tally }
  @activity = :asking(request)
  @wake_at = now + ask_interval
  :ready(request)
}

pub fn Machine.receive(edit self, now: Duration, order: Order) {
  match order {
    :play(batch, free_since) => if @activity is :asking(request)
        and request.free_since == free_since {
      @start_round(now, batch)
    }
    :stop(variant) => if @activity is :playing(batch) and batch.tally.variant == variant {
      self = Machine.boot(@game_time, now)
    }
  }
}
