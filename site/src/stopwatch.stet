// A hidden tab gets no frames, so a gap longer than this is cut short. It's generous because the
// game is about timing, and a slow screen must not slow the towers.
const longest_gap_ms = 500.0

// Counts real seconds, a frame at a time, for as long as it's running.
pub helper stopwatch(is_running: Bool = true) {
  pub var seconds = 0.0

  pub fn reset() { @seconds = 0.0 }

  task count {
    run while is_running

    var last_frame = await Window.next_frame()
    loop {
      now = await Window.next_frame()
      @seconds += min(now - last_frame, longest_gap_ms) / 1000.0
      last_frame = now
    }
  }
}
