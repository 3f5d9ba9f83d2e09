// What the machines and the coordinator say to each other. Any message may be lost, repeated or
// late, so each one makes sense by itself. Every time is measured from the start of the playtest.
import ./tally { Tally }
import ./variants { Variant }

pub type MachineId = Size

// The work of taking a tally on until it has `goal` games.
pub data Batch { tally: Tally, goal: Size } where tally.games < goal

// A machine plays a batch in rounds, and reports after each, so that a crash costs little.
const round_games = 25

// How many games the batch's next round has.
pub fn Batch.round_size(self) -> Size {
  claim 1 <= result <= @goal - @tally.games

  min(round_games, @goal - @tally.games)
}

pub data Request {
  free_since: Duration,  // The answer repeats this, to tell it from an answer to an older request.
  game_time: Duration,   // How long the machine takes over one game.
  finished: Tally?,      // The machine's last batch, which it repeats until it has new work.
}

// From a machine to the coordinator.
pub type Report = progress(Tally) | ready(Request)

pub spec fn Report.tally(self) -> Tally? {
  match self {
    :progress(tally) => tally
    :ready(request) => request.finished
  }
}

// From the coordinator to a machine.
pub type Order = play(batch: Batch, free_since: Duration) | stop(Variant)
