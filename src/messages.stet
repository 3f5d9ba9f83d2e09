// What the machines and the coordinator say to each other. Any message may be lost, repeated or
// late, so each one makes sense by itself. Every time is measured from the start of the playtest.
//
// A machine comes free, asks for one batch and plays it. Every message about that batch gives the
// time when it came free, which tells it from a message about an older one, even of the same
// variant.
import ./clock { Time }
import ./tally { Tally }

pub type MachineId = Size

// The work of taking a tally on until it has `goal` games.
pub data Batch { tally: Tally, goal: Size } where tally.games < goal

// A machine plays a batch in rounds, and reports after each, so that a crash costs little.
const round_games = 25

// How many games the batch's next round has.
pub fn Batch.round_size(self) -> Size {
  claim 1 <= result <= @goal - @tally.games

  min(round_games, @goal - @tally.games)
}

pub data Request {
  free_since: Time,
  game_time: Duration,  // How long the machine takes over one game.
  finished: Tally?,     // The machine's last batch, which it repeats until it has new work.
}

// From a machine to the coordinator.
pub type Report = progress(tally: Tally, free_since: Time) | ready(Request)

pub spec fn Report.tally(self) -> Tally? {
  match self {
    :progress(tally, _) => tally
    :ready(request) => request.finished
  }
}

pub spec fn Report.free_since(self) -> Time {
  match self {
    :progress(_, free_since) => free_since
    :ready(request) => request.free_since
  }
}

// From the coordinator to a machine.
pub type Order = play(batch: Batch, free_since: Time) | stop(free_since: Time)

pub fn Order.free_since(self) -> Time {
  match self {
    :play(_, free_since) | :stop(free_since) => free_since
  }
}
