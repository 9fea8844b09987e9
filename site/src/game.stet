// The page's state, and what a player can do to it.
import router
import ./aim { Aim }
import ./courtyard
import ./dragging
import ./flight { Force, Strike }
import ./levels { Number }
import ./notebook
import ./notes { Note }
import ./pinning
import ./round { Round }
import ./saves
import ./scrolling
import ./speaker { Speaker }

// A note that's still ringing. If no railing was struck, all that are tuned to it ring in sympathy.
pub data Chime { key id: Int, note: Note, force: Force, railing: Int? }

pub var visit = first_visit()
pub var aimed = Aim {}
pub var chimes = List<Chime>()
var notes_sounded = 0

pub live level = @visit.level
pub live yard = @level.puzzle.yard
pub live trail = @visit.trail()
pub live chalk = @visit.chalk()
pub live has_begun = @notes_sounded > 0 or @visit.latest is not none or @visit.playing is not none
pub live is_throwing = @visit.is_throwing()
live is_unaided = not saves.has_had_help(@level.number)
pub live can_earn_star = @is_unaided and saves.best(@level.number)?.has_star != true

// The last throw's result is put away while the next is in the air.
pub live outcome = if @is_throwing { none } else { @visit.latest }
pub live chosen = if @outcome?.source == :notebook { @outcome?.aimed } else { none }

live book = saves.notebook_of(@level.number)
pub live pins = @book.pins
pub live entries = @book.aims.map(aimed => round.recall(@level, aimed))

pub live best_entry =
  notebook.best_of(@entries.map(entry => entry.score.percent)).map(i => @entries[i])

// The latest note that's ringing in this railing.
pub fn chime_in(railing: Int, note: Note) -> Chime? {
  @chimes.last_where(chime => chime.note == note and (chime.railing else railing) == railing)
}

// The address names the courtyard, so that it can be sent to a friend.
fn requested_number() -> Number {
  Number.of(router.query("yard")?.to_int() else 0) else saves.first_unsolved()
}

fn first_visit() -> Round { Round(levels.build(requested_number())) }

task follow_address {
  restart on router.url

  number = requested_number()
  enter(number)
  router.replace("?yard={number}")
}

fn enter(number: Number) {
  if number == @level.number { return }
  dragging.cancel()
  pinning.dismiss_refusal()
  @visit = Round(levels.build(number))
  @aimed = Aim {}
  @chimes.clear()
}

pub fn go_to(number: Number) {
  enter(number)
  router.push("?yard={number}")
  listen()
}

pub fn set_aim(to: Aim) { @aimed = to }

pub fn nudge(turn: Int = 0, power: Int = 0) { @aimed = @aimed.nudged(turn: turn, power: power) }

// Any of these three can be a player's first press, so each has to wake the speaker.
pub fn throw() {
  claim Speaker.wake called and Round.throw(aimed: @aimed) called

  Speaker.wake()
  saves.catch_up_on_help()
  scrolling.hold_place()
  @visit.throw(@aimed, @is_unaided)
}

pub fn listen() {
  claim Speaker.wake called and Round.listen called

  Speaker.wake()
  @visit.listen()
}

pub fn watch() {
  claim Speaker.wake called and Round.watch called
  claim if @visit.playing?.activity == :watching {
    saves.remember_help(number: @level.number) called
  }

  Speaker.wake()
  @visit.watch()
  if not @visit.is_throwing() { saves.remember_help(@level.number) }
}

// The rest of the flight passes as one long frame, so the ball lands just as it would have.
pub fn skip() {
  claim if old @visit.is_throwing() { Speaker.wake called } else { identical(@visit, old @visit) }
  claim never uses saves.remember_help

  if not @visit.is_throwing() { return }
  Speaker.wake()
  advance(flight.longest_wait, is_skip: true)
}

pub fn take_hint() {
  claim saves.remember_help(number: @level.number) called

  @visit.take_hint()
  saves.remember_help(@level.number)
}

pub fn choose(entry: Aim) {
  claim never uses Speaker
  claim saves.remember_help never called

  if @visit.is_throwing() { return }

  // The rest of a drag would move the aim again, or throw.
  dragging.cancel()
  @aimed = entry
  @visit.choose(entry)

  // The notebook's list may scroll by itself. If the page has to, the courtyard comes first.
  Window.scroll_into_view("chosen-entry")
  Window.scroll_into_view("picture")
}

// After a reload and a choice, this too can be the first press that makes a sound.
pub fn replay() {
  claim before Round.replay() { Speaker.wake called }
  claim if not old @visit.is_throwing() and old @visit.latest is not none { Round.replay called }
  claim saves.remember_help never called

  if @outcome is none { return }
  Speaker.wake()
  @visit.replay()
  Window.scroll_into_view("picture")
}

// Sounds one note of the phrase, unless it would be taken for a strike.
pub fn try_note(note: Note) {
  claim before Speaker.clang() { Speaker.wake called }
  claim clangs().map(clang => clang.0) == if old @visit.may_strike() { [] } else { [note] }

  if @visit.may_strike() { return }
  Speaker.wake()
  sound(note, 55, railing: none)
}

// The note and force of each clang that a function has asked the speaker for.
spec fn clangs() -> [(Note, Force)] {
  Speaker.clang.calls.map(call => (call.args.note, call.args.force))
}

fn sound(note: Note, force: Force, railing: Int?, delay: Duration = 0s) {
  claim clangs() == [(note, force)]

  pan = if railing is some(i) {
    1.4 * (@yard.railings[i].center().x / courtyard.width - 0.5)
  } else {
    0.0
  }

  Speaker.clang(note, force, pan, delay)
  @notes_sounded += 1
  show_chime(Chime { id: @notes_sounded, note, force, railing })
}

action show_chime(chime: Chime) {
  overlap if running

  @chimes.push(chime)
  await sleep(1s)
  @chimes.retain(other => other.id != chime.id)
}

// Struck together, a skip's notes would merge into one. So they're played as a run, which is kept
// short, since the next throw needn't wait for it.
const widest_run_gap = 100ms
const longest_run = 500ms

fn play_on(time: Duration, is_skip: Bool) {
  // The speaker gets each strike that falls due, in order, and nothing else.
  claim Round.advance.calls.size == 1
  claim every Round.advance() returned due {
    clangs() == due.map(strike => (strike.note, strike.force))
  }

  // The phrase mustn't give away which railings played it.
  is_unseen = @visit.playing?.activity == :listening
  strikes = @visit.advance(time)
  for i, strike in strikes {
    railing: Int? = if is_unseen { none } else { strike.railing }
    delay = if is_skip { min(widest_run_gap, longest_run / strikes.size) * i } else { 0s }
    sound(strike.note, strike.force, railing, delay: delay)
  }
}

fn advance(time: Duration, is_skip: Bool = false) {
  was_playing = @visit.playing?.activity
  play_on(time, is_skip)
  if was_playing is some(:throwing(thrown, _))
      and not @is_throwing
      and @visit.earned() is some(best) {
    scrolling.hold_place()
    saves.record_score(best)
    saves.note_down(@level, thrown)
  }
}

task perform {
  run while @visit.playing is not none

  var last_frame = await Window.next_frame()
  loop {
    now = await Window.next_frame()

    // A hidden tab gets no frames. The ball waits for it, or its notes would all come at once.
    seconds = min(now - last_frame, 100.0) / 1000.0
    last_frame = now
    advance(Duration.from_float_seconds(seconds) else panic("a frame has no length"))
  }
}
