// Synthesizes the clangs with Web Audio. It's behind a port, so that a test can hear each one.
import browser
import random
import widgets/toasts
import ./flight { Force }
import ./notes { Note }
import ./timbre { Mode, Tone }

pub port Speaker {
  // Call this while handling a click or a key. Some browsers won't start sound at any other time.
  wake()

  // `pan` runs from -1 on the left to 1 on the right. The note starts once `delay` has passed.
  clang(note: Note, force: Force, pan: F64, delay: Duration)
}

pub data Synthesizer {}

pub Synthesizer is Speaker {
  fn wake(self) { start_audio() }
  fn clang(self, note: Note, force: Force, pan: F64, delay: Duration) {
    claim synthesize(note, force) called and synthesize.calls.size == 1

    synthesize(note, force, pan, delay)
  }
}

data Audio { context: AudioContext, input: AudioNode }

// A browser allows sound only after a click or a key press, so this is made for the first note.
var audio: Audio? = none

data Clang { note: Note, force: Force, pan: F64, struck_at: MonotonicTime }

// The latest note that fell while sound was waking, such as a player's first press.
var held: Clang? = none

// Any later than this, and its railing would have stopped ringing.
const longest_hold = 1s

// The browser has refused to start sound, and the player hasn't yet dismissed the warning.
var shows_refusal = false

fn start_audio() {
  // A context that the browser has closed can't be resumed.
  if @audio is none or @audio?.context.state == :closed { @audio = open_audio() }
  match @audio {
    none => @shows_refusal = true
    some(audio) if audio.context.state == :running => @shows_refusal = false
    some(audio) => resume(audio.context)
  }
}

fn open_audio() -> Audio? {
  if not window.supports("AudioContext") { return none }
  context = AudioContext() catch _ { return none }
  Audio { context, input: courtyard_acoustics(context) }
}

task warn_of_refusal {
  run while @shows_refusal

  // A browser may relent without being asked again.
  if @audio?.context is some(context) {
    context.on_statechange(_ => if context.state == :running { @shows_refusal = false })
  }

  _ = await toasts.show_with_button(
    "Sound couldn’t start.",
    "Play on",
    kind: :warning,
    duration: 0s,
  )
  @shows_refusal = false
}

action resume(context: AudioContext) {
  restart if running

  await context.resume() catch _ {
    @held = none
    @shows_refusal = true
    return
  }

  @shows_refusal = false
  Clang { note, force, pan, struck_at } = @held.take() else return
  if Clock.monotonic() - struck_at < longest_hold { synthesize(note, force, pan, delay: 0s) }
}

fn synthesize(note: Note, force: Force, pan: F64, delay: Duration) {
  // It rings each of this strike's tones once, or none if the browser won't play sound.
  claim before ring(tone) {
    Mode.all.get(ring.calls.size) is some(mode) and identical(tone, mode.tone(note, force))
  }

  claim if succeeds { ring.calls.size == 0 or ring.calls.size == Mode.all.size }

  Audio { context, input } = @audio else return

  // A context that's asleep would save up its notes, and play them all when it woke.
  if context.state != :running {
    if resume.running {
      @held = Clang { note, force, pan, struck_at: Clock.monotonic() }
    }

    return
  }

  start = context.current_time + 0.01 + delay.float_seconds()
  position = StereoPannerNode(context, pan: pan)
  position.connect(input)
  for mode in Mode.all { ring(mode.tone(note, force), context, position, start) }
}

fn ring(tone: Tone, context: AudioContext, output: AudioNode, start: F64) {
  wave = OscillatorNode(context, frequency: tone.hertz)
  envelope = GainNode(context, gain: 0)
  envelope.gain.set_value_at_time(0, start)
  envelope.gain.linear_ramp_to_value_at_time(tone.peak, start + 0.002)
  envelope.gain.set_target_at_time(0, start + 0.002, tone.seconds / 7.0)
  wave.connect(envelope)
  envelope.connect(output)
  wave.start(start)
  wave.stop(start + tone.seconds)
}

// Returns the node to play into. It adds the echo of the walls, and keeps a flurry from clipping.
fn courtyard_acoustics(context: AudioContext) -> AudioNode {
  input = GainNode(context)
  echo = ConvolverNode(context, buffer: fading_noise(context.sample_rate))
  echo_level = GainNode(context, gain: 0.3)
  limiter = DynamicsCompressorNode(context, threshold: -8, knee: 6, ratio: 8)
  input.connect(limiter)
  input.connect(echo)
  echo.connect(echo_level)
  echo_level.connect(limiter)
  limiter.connect(context.destination)
  input
}

fn fading_noise(sample_rate: F64) -> AudioBuffer {
  length = (1.4 * sample_rate).to_int_clamped()
  buffer = AudioBuffer(length: length, number_of_channels: 2, sample_rate: sample_rate)
  var rng = random.new(1)
  for channel in 0..2 {
    var samples = List<F32>()
    for i in 0..length {
      samples.push(F32((rng.float() - 0.5) * (1.0 - F64(i) / F64(length)).powi(4)))
    }

    buffer.copy_to_channel(samples, channel)
  }

  buffer
}
