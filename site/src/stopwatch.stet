// Real time, as the drill's timer reads it. It's a port so that a test can make the browser stall.

pub port Stopwatch {
  now() -> Duration
}

pub data BrowserStopwatch {}

pub BrowserStopwatch is Stopwatch {
  fn now(self) -> Duration { Clock.monotonic_micros() * 1us }
}
