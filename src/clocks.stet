// The server's two clocks. Throughout the program, `time` is a Time, with both their readings, and
// `now` is a Moment, with just the wall clock's.
import server/saved_state { Tx }

// The wall clock can be set back, and the steady one stops while the machine sleeps, so a report
// expires as soon as either says so. Windows go by the wall clock alone.
pub data Time { wall: Moment, steady: MonotonicTime }

pub fn Time.current() -> Time {
  claim last Clock.now returned result.wall, last Clock.monotonic returned result.steady

  Time { wall: Clock.now(), steady: Clock.monotonic() }
}

// The time of a change. The store's own stands still if the clock is set back a little, so it can
// be ahead of the time that monitors date their reports by, and that the routes that read go by.
pub fn Time.of_change(tx: Tx) -> Time {
  Time { wall: min(tx.now, Clock.now()), steady: Clock.monotonic() }
}

pub fn Time.in_whole_milliseconds(self) -> Time { Time { ..self, wall: @wall.round_down(1ms) } }
