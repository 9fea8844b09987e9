// Turns a strike or a pressed note into a clang from the speaker, and a railing that's seen to
// ring.
import ./courtyard { Courtyard, Railing }
import ./flight { Force, Strike }
import ./notes { Note }
import ./speaker { Speaker }

// A pressed note has no ball to set its force, so it rings as a middling strike does.
const pressed_force = 55

// The speaker's pan runs from -1 to 1. The courtyard spans only this much of that, so that even a
// railing by a wall is heard in both ears.
const stereo_width = 1.4

// Struck together, a skip's notes would merge into one. So they're played as a run, which is kept
// short, since the next throw needn't wait for it.
const widest_run_gap = 100ms
const longest_run = 500ms

// A note that's still ringing. If no railing was struck, all that are tuned to it ring in sympathy.
pub data Chime { key id: Int, note: Note, force: Force, railing: Int? }

var chimes = List<Chime>()
var notes_sounded = 0

pub live has_sounded = @notes_sounded > 0

// The latest note that's ringing in this railing.
pub fn chime_in(railing: Int, note: Note) -> Chime? {
  @chimes.last_where(chime => chime.note == note and (chime.railing else railing) == railing)
}

pub fn clear_chimes() { @chimes.clear() }

// The note and force of each clang that a function has asked the speaker for.
pub spec fn clangs() -> [(Note, Force)] {
  Speaker.clang.calls.map(call => (call.args.note, call.args.force))
}

pub fn sound_pressed(note: Note) {
  claim clangs() == [(note, pressed_force)]

  sound(note, pressed_force, railing: none, pan: 0.0, delay: 0s)
}

// Sounds the strikes that fell due in one step of time. If they're unseen, nothing gives away which
// railings played them.
pub fn sound_strikes(strikes: [Strike], step: Duration, yard: Courtyard, is_unseen: Bool) {
  claim clangs() == strikes.map(strike => (strike.note, strike.force))

  for i, strike in strikes {
    railing: Int? = if is_unseen { none } else { strike.railing }
    pan = if is_unseen { 0.0 } else { pan_of(yard.railings[strike.railing]) }
    sound(strike.note, strike.force, railing, pan, delay: gap_between(strikes.size, step) * i)
  }
}

fn pan_of(railing: Railing) -> F64 { stereo_width * (railing.center().x / courtyard.width - 0.5) }

// A frame's strikes sound at once. Only a skip takes a step as long as the longest wait.
fn gap_between(strikes: Int, step: Duration) -> Duration {
  if step < flight.longest_wait { 0s } else { min(widest_run_gap, longest_run / strikes) }
}

fn sound(note: Note, force: Force, railing: Int?, pan: F64, delay: Duration) {
  claim clangs() == [(note, force)]

  Speaker.clang(note, force, pan, delay)
  @notes_sounded += 1
  show_chime(Chime { id: @notes_sounded, note, force, railing })
}

action show_chime(chime: Chime) {
  overlap if running

  @chimes.push(chime)
  await sleep(1s)
  @chimes.retain(other => other.id != chime.id)
}
