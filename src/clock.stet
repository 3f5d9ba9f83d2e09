// Points in simulated time. A Duration will do for the wait until the next event, but its sums stop
// at about 36,000 years, which a long playtest on a bad day outlasts.

// This counts from the start of the playtest. The most games that the options allow could take more
// microseconds than an Int holds, even on a good day.
pub data Time { micros: i128 }

Time is Ordered

pub fn Time.new(since_start: Duration) -> Time { Time { micros: since_start.micros() } }

pub fn Time.plus(self, wait: Duration) -> Time {
  claim result.micros == @micros + wait.micros()

  Time { micros: @micros + wait.micros() }
}
