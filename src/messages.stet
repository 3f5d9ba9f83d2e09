// What the machines and the coordinator say to each other. Any message may be lost, repeated or
// late, so each one makes sense by itself. Every time is measured from the start of the playtest.
import ./tally { Tally }
import ./variants { Variant }

pub type MachineId = Size

// The work of taking a tally on until it has `goal` games.
pub data Batch { tally: Tally, goal: Size } where tally.games < goal

pub data Request {
  free_since: Duration,  // The answer repeats this, to tell it from an answer to an older request.
  finished: Tally?,      // The machine's last batch, which it repeats until it has new work.
}

// From a machine to the coordinator.
pub type Report = progress(Tally) | ready(Request)

// From the coordinator to a machine.
pub type Order = play(batch: Batch, free_since: Duration) | stop(Variant)
