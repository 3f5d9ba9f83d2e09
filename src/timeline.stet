// The simulated clock, and what is due to happen.
import ./clock { Time }

type Entry<T> { time: Time, sequence: Int, item: T }

pub type Timeline<T> {
  pub readonly now: Time = Time(0s),
  scheduled: Int = 0,
  entries: Heap<Entry<T>> = Heap(),
}

// Items that are due together keep the order in which they were scheduled.
fn is_sooner<T>(a: Entry<T>, b: Entry<T>) -> Bool { (a.time, a.sequence) < (b.time, b.sequence) }

pub fn Timeline.new<T>() -> Timeline<T> { Timeline {} }

pub fn Timeline.schedule(edit self, time: Time, take item: T) {
  require time >= @now

  @entries.push(Entry { time, sequence: @scheduled, item }, is_sooner)
  @scheduled += 1
}

// Moves the clock on to the next item, and returns it.
pub fn Timeline.advance(edit self) -> T? {
  entry = try @entries.pop(is_sooner)
  @now = entry.time
  take entry.item
}

test "items come out by time, and ties in the order they went in" (seconds: List<u8>) {
  var timeline = Timeline.new<Int>(), expected = List<(Time, Int)>()
  for item, second in seconds {
    timeline.schedule(Time(1s * Int(second)), item)
    expected.push((Time(1s * Int(second)), item))
  }

  for (time, item) in expected.sorted() {
    expect timeline.advance() == item and timeline.now == time
  }

  expect timeline.advance() is none
}
