// The screen's frames, as steps of time.

// A hidden tab gets no frames. The ball waits for it, or its notes would all come at once.
const longest_frame_ms = 100.0

// Calls `step` with the length of each frame, until the task that awaits this is stopped.
pub fn follow(step: fn(Duration)) {
  var last_frame = await Window.next_frame()
  loop {
    now = await Window.next_frame()
    seconds = min(now - last_frame, longest_frame_ms) / 1000.0
    last_frame = now
    step(Duration.from_float_seconds(seconds) else panic("a frame has no length"))
  }
}
