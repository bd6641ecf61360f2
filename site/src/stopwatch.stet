// Real time, as the drill's timer reads it. It's a port so that a test can make the browser stall.

// This is the range of the monotonic clock, which is some 285 years.
pub type Reading = Duration where 0s <= it <= (1 << 53) * 1us

pub port Stopwatch {
  now() -> Reading
}

pub data BrowserStopwatch {}

pub BrowserStopwatch is Stopwatch {
  fn now(self) -> Reading { Clock.monotonic_micros() * 1us }
}
