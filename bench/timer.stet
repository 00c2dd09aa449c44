// Adds up the time that some actions take.
pub type Timer { total: Duration }

pub fn Timer.new() -> Timer { Timer { total: 0s } }

pub fn Timer.run<R: Owned, E>(edit self, action: fn() -> R fails E) -> R fails E {
  start = Clock.monotonic()
  answer = action()
  @total += Clock.monotonic() - start
  answer
}

// The time so far, shared among this many calls or items.
pub fn Timer.each_of(self, count: Int) -> Text {
  "{(F64(@total.micros()) / F64(count)).to_fixed(2)} us"
}

// Times one action that makes this many calls, or handles this many items.
pub fn time_each<E>(count: Int, action: fn() fails E) -> Text fails E {
  var timer = Timer.new()
  timer.run(action)
  timer.each_of(count)
}
