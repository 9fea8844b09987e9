// The page's state, and what a player can do to it.
//
// A browser starts sound only during a press, and any press may be the first. So each command that
// can lead to a sound wakes the speaker, and claims that it does.
import ./address
import ./aim { Aim }
import ./dragging
import ./flight
import ./frames
import ./in_view
import ./keeping_still
import ./levels { Number }
import ./notebook
import ./notes { Note }
import ./pinning
import ./round { Round }
import ./saves
import ./sounding { clangs }
import ./speaker { Speaker }

pub var visit = first_visit()
pub var aimed = Aim {}

pub live level = @visit.level
pub live yard = @level.puzzle.yard
pub live trail = @visit.trail()
pub live chalk = @visit.chalk()
pub live has_begun = sounding.has_sounded or @visit.latest is not none or @visit.playing is not none
pub live is_throwing = @visit.is_throwing()
live is_unaided = not saves.has_had_help(@level.number)
pub live can_earn_star = @is_unaided and saves.best(@level.number)?.has_star != true

// The last throw's result is put away while the next is in the air.
pub live outcome = if @is_throwing { none } else { @visit.latest }
pub live chosen = if @outcome?.source == :notebook { @outcome?.aimed } else { none }

live book = saves.notebook_of(@level.number)
pub live pins = @book.pins

// An entry is a throw in the notebook, made again from the aim that was noted.
pub live entries = @book.aims.map(aimed => round.recall(@level, aimed))

pub live best_entry =
  notebook.best_of(@entries.map(entry => entry.score.percent)).map(i => @entries[i])

fn first_visit() -> Round { Round(levels.build(address.requested_number())) }

// Starts afresh in another courtyard.
pub fn enter(number: Number) {
  if number == @level.number { return }
  dragging.cancel_and_free_sliders()
  pinning.dismiss_refusal()
  @visit = Round(levels.build(number))
  @aimed = Aim {}
  sounding.clear_chimes()
}

pub fn set_aim(to: Aim) { @aimed = to }

pub fn nudge(turn: Int = 0, power: Int = 0) { @aimed = @aimed.nudged(turn: turn, power: power) }

pub fn throw() {
  claim Speaker.wake called and Round.throw(aimed: @aimed) called

  Speaker.wake()
  saves.catch_up_on_help()
  keeping_still.hold_place()
  @visit.throw(@aimed, @is_unaided)
}

pub fn listen() {
  claim Speaker.wake called and Round.listen called

  Speaker.wake()
  @visit.listen()
}

pub fn watch() {
  claim Speaker.wake called and Round.watch called
  claim if @visit.playing?.activity == :watching { saves.remember_help called }

  Speaker.wake()
  @visit.watch()
  if not @visit.is_throwing() { saves.remember_help(@level.number) }
}

// The rest of the flight passes as one long frame, so the ball lands just as it would have.
pub fn skip() {
  claim if old @visit.is_throwing() { Speaker.wake called } else { identical(@visit, old @visit) }
  claim never uses saves.remember_help

  if not @visit.is_throwing() { return }
  Speaker.wake()
  pass_time(flight.longest_wait)
}

pub fn take_hint() {
  claim saves.remember_help called

  @visit.take_hint()
  saves.remember_help(@level.number)
}

// Goes back to the entry that has this aim.
pub fn choose(noted: Aim) {
  claim never uses Speaker
  claim saves.remember_help never called

  if @visit.is_throwing() { return }

  // The rest of a drag would move the aim again, or throw.
  dragging.cancel()
  @aimed = noted
  @visit.choose(noted)
  in_view.show_chosen_entry()
}

pub fn replay() {
  claim before Round.replay() { Speaker.wake called }
  claim if not old @visit.is_throwing() and old @visit.latest is not none { Round.replay called }
  claim saves.remember_help never called

  if @outcome is none { return }
  Speaker.wake()
  @visit.replay()
  in_view.show_courtyard()
}

// Sounds one note of the phrase, unless it would be taken for a strike.
pub fn try_note(note: Note) {
  claim before Speaker.clang() { Speaker.wake called }
  claim clangs().map(clang => clang.0) == if old @visit.may_strike() { [] } else { [note] }

  if @visit.may_strike() { return }
  Speaker.wake()
  sounding.sound_pressed(note)
}

// Moves on whatever is playing. If that lands the player's ball, its score and entry are saved.
fn pass_time(time: Duration) {
  was_playing = @visit.playing?.activity
  advance_and_sound(time)
  if was_playing is some(:throwing(thrown, _))
      and not @is_throwing
      and @visit.earned() is some(best) {
    keeping_still.hold_place()
    saves.record_score(best)
    saves.note_down(@level, thrown)
  }
}

fn advance_and_sound(time: Duration) {
  // The speaker gets each strike that falls due, in order, and nothing else.
  claim Round.advance.calls.size == 1
  claim every Round.advance() returned due {
    clangs() == due.map(strike => (strike.note, strike.force))
  }

  is_unseen = @visit.playing?.activity == :listening
  strikes = @visit.advance(time)
  sounding.sound_strikes(strikes, time, @yard, is_unseen)
}

task pass_time_each_frame {
  run while @visit.playing is not none

  await frames.follow(frame => pass_time(frame))
}
