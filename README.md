# A Tune off the Railings

Throw one ball into a windy courtyard of tuned iron railings, and try to make its ricochets play a
short melody. The page synthesizes all of its own sound. It's written in Stet, whose pages are
experimental, and it has been tried only in Chromium.

    stet run --watch    # serves the page, and prints its address
    stet release        # writes the site to site/dist

## Playing

Listen to the tune. Drag in the courtyard to aim, and let go to throw, or use the sliders, or the
arrow keys and T. The arrow is straight, but the ball bends the way the leaves blow. Afterward your
notes are lined up against the tune, each marked right, wrong, missing or extra, and the neighbors
light a window or two for a good try. **Skip**, or **S**, ends the wait for your ball. **Hint**
chalks the next leg of the recorded throw on the ground, and **Show me** makes the whole throw.

The songbook has twelve familiar tunes, and courtyards 13 to 9999 have made-up ones. The address
names the courtyard, as in `?yard=10`, so you can send one to a friend. Your best scores stay in
your browser.

The rules that the brief doesn't give:
- A railing is a short run of bars of one length, which ring as one note. Only its foot is solid,
  and that's painted in its note's color. The trail, the chalk and the arrow's shaft fade where they
  pass behind the bars.
- A throw ends silently in the hedge, or after eight seconds, even in mid-air. The next has to wait
  until then, unless you skip. A throw counts only when it ends, so one that's left in the air is
  lost.
- The score is 100 × the right notes ÷ the places in the line-up (right, wrong, missing and extra
  together), rounded down. Rhythm doesn't count, and the octave does.
- Of the line-ups with the fewest edits, the page shows one with the most right notes.
- A perfect throw earns a star just when no help had ever been taken in that courtyard, in any tab
  of this browser, before the ball left. Hint and Show me are help. Listen and pressing a note
  aren't, and nor is Show me while your ball is in the air, since it then does nothing.
- While a courtyard has had no help and has no star, the page says beside Hint and Show me that they
  give it up. A star that's been earned stays, whatever help follows.
- Help alone gives a courtyard no score. The chalk is wiped when you leave, but the help still
  counts.
- Every courtyard shows its best score and any star beside the tune's title, once a throw has landed
  there.
- Older saves keep their scores and stars, and count as having had no help.
- The welcome and Next courtyard hide no railing. On a small screen, the welcome pushes the
  courtyard down a little until play begins.
- Leaving a courtyard calls off any drag, of the arrow or of a slider.
- Notes that fall while the browser is starting its sound are dropped, except that the latest is
  played if it's less than a second late.
- If the browser refuses to start sound, or has none, the page says so and plays on. Each press that
  would make a sound tries again, and the message goes once sound starts. Play on hides it until the
  next refusal. A browser that only keeps the page waiting hasn't refused.

### Fingers and the mouse

The second half of a double tap or click never presses something that wasn't under the first.
- A second half is a press that begins within half a second of the first's lifting, and within 30 px
  of it on the screen. That goes by when you pressed, however long the page takes to answer.
- It counts if it's on the control that the first pressed, so quick presses on one button all count.
  In the courtyard it counts only if that hasn't moved. Anywhere else it does nothing, even on the
  edge of a neighboring button that was there all along.
- A press that did nothing for this reason doesn't start the half second again. Scrolling the
  page is neither half, and nor is a key.

A pinch never throws a ball, or leaves your aim changed.
- Two fingers zoom the courtyard, as they do the rest of the page. One finger aims and throws, zoomed
  in or not.
- A second finger anywhere on the page calls off a drag, of the arrow or of a slider. Your aim goes
  back to what it was, and neither finger can aim or throw until both have lifted.

Neither the courtyard nor Throw moves as your ball leaves or lands, however far you've scrolled.
- The one exception is that the welcome gives its room back when play begins.
- If a throw makes the page too short for where you've scrolled, blank room stays at its foot until
  you scroll up.
- So T and S never scroll the page. The other keys still bring the courtyard into view.

### Skipping the wait

While your own ball is in the air, **Skip** shows in the courtyard's top left corner, and **S** does
the same. The throw lands at once, with the trail, line-up, score, star and notebook entry that
waiting would have given it, and you can throw again.

- The throw keeps its number, and counts once however often you press. Replay plays it at the usual
  speed. Skip isn't help, and doesn't move your aim.
- Every strike still sounds its note. Those that were yet to come are played in order as a quick
  run, a tenth of a second apart, or closer if that's needed to fit them in half a second. Nothing
  waits for the run, or cuts it short.
- At any other time there's no Skip, and S does nothing, even to the focus or the scrolling. It
  doesn't stop Listen, Show me or a replay.
- For half a second after Skip goes, a press on its place does nothing. So neither a double click
  nor one that comes just too late throws a ball.
- If Skip has the keyboard's focus when it goes, for any reason, Throw gets it without scrolling.
- Skip moves neither the courtyard nor Throw, and a long title leaves room for its score so that the
  landing doesn't either. Skip hides no railing, unless its corner of the courtyard is scrolled or
  zoomed out of view. Then it slides to stay in view, at its usual size, so long as enough of the
  courtyard shows to hold it.
- No message covers any of Skip. Messages lie over the page's title, and move to the right of Skip's
  place once that's scrolled away or the page is zoomed, unless Next courtyard is showing. The one
  that says that your changes couldn't be saved is at the window's foot, always to Skip's right.

### The notebook

Each courtyard has a notebook of your throws, newest first, with each one's direction, power, notes
and score. Choose an entry to go back to it: your aim is set to it, and its trail, line-up and score
show as they did when it landed. **B** chooses the best. **Replay**, or **R**, plays the throw whose
result is showing, with a blue ball. The best entry's path lies on the ground as a faint blue band.

- A throw goes in when it lands, even a silent one. Listen, Show me and a throw that's left in the
  air add nothing.
- There's one entry for each aim. Throwing that aim again moves it to the front, with any pin.
- The best is the entry with the highest score, and the newest of equals, even at 0%.
- Up to three entries can be pinned in a courtyard. A fourth is refused, and the page says why.
- A notebook holds eight entries. When a ninth lands, the best is chosen among all nine, and the
  oldest that's neither best nor pinned goes.
- Choosing makes no sound, and calls off any drag of the arrow. A replay leaves your aim and its
  result as they are. Neither counts as a throw or as help, or reorders the notebook. Both bring the
  courtyard into view.
- Throw, Listen, Show me, Replay, choosing and leaving each cut a replay short. Choosing and Replay
  cut Listen and Show me short. While your own ball is in the air they do nothing, though pins can
  still be changed.
- Notebooks and pins are saved in the browser, and a change in one tab shows in the others. If
  another tab pushes out the entry that you chose, its result stays in view and can be replayed.
- Coming back to a courtyard starts straight at power 50, with no result showing.
- In a window of at least 832 by 704, the courtyard makes room for the notebook under it, and a long
  list or line-up scrolls in its own panel. In a smaller one, the page scrolls to the notebook.
- Older saves start with empty notebooks, so the score by the title may be higher than any entry's.
- A saved notebook that can't be read counts as empty, and costs no score, star or record of help.

## The rules that it keeps

The .stet and .tests files named here are in site/src. These limits apply to every rule below:
- The proofs are about the game's rules. What the page draws, that each button, key and drag does
  its own job and nothing more, and all saving and loading are only tested.
- A proof says nothing about code that crashes or never finishes. Those in game.stet and
  speaker.stet also rely on Stet's experimental model of a page.
- If two tabs save within a few milliseconds, one's score, star, help or notebook change can be lost.
- Scores, help and notebooks are saved apart, so damage to one spares the others. But if the saved
  scores or help can't be read, they count as empty for every courtyard, and the page doesn't say so.

**Every phrase comes from a real throw** (puzzle.stet, round.stet, levels.stet).
- Proved: a phrase has three to seven notes, and is just what one throw plays in that courtyard and
  gale, under the same physics and the same limits on aim as the player's throws. Listen and Show me
  start that throw from its beginning, unless the player's ball is in the air.
- Checked as each courtyard is built: the phrase survives a slip of half a degree and two points of
  power, the starting aim doesn't win, and the recorded throw fails without the gale. layout.stet
  tries layouts until one passes, and it's proved that one that fails is never used.
- Only tested: that one does pass, for all 9,999 courtyards, by slow/every-courtyard.sh.

**Each strike sounds exactly one note** (flight.stet, ricochets.stet, playback.stet, round.stet,
game.stet). The exceptions are that leaving drops the rest of a throw, that Listen, Show me and a
replay can be cut short, and that notes are dropped while the browser's sound is starting or refused.
- Proved: a flight has one strike for each bounce and no others, each with its railing's note. At
  any frame rate, the speaker is given each strike once, in order and at its own force.
- Proved: the only other note that the speaker gets is one that you press while no strike is
  expected. That press, Throw, Skip, Listen, Show me and Replay all ask the browser to start sound,
  so any of them can come first. package.stet keeps every other module from using sound.
- Only tested: the physics. That's when the ball counts as hitting a railing, that a bounce turns it
  away, how the gale bends it, and that it never passes through a railing.
- Only tested: that the page keeps a throw moving, and that a strike is expected just while a ball
  is seen flying or the tune has notes to come.
- Only tested: that Skip plays the strikes that were left, and how it spaces them. The last of them
  may overlap whatever is started within half a second.

**The score uses the fewest edits** (scoring.stet, fewest_edits.stet).
- Proved: the line-up holds both lists in order, no line-up has fewer edits, and none with as few
  has more right notes. The score is the share of its places that are right, and only the phrase
  itself scores 100. In a line-up of up to 100 places, a note that's marked right earns something.
  No throw scores less than it did under the page's first way of scoring.
- Proved: one stray note, wherever it falls, adds at most one edit. If the throw is otherwise
  perfect, every note of the phrase stays right and the score is 75 or more. A poorer throw has no
  such promise: against F A C′, the notes C′ C score 25, but C′ C D′ score 0.
- Proved: what's scored is the throw that was made, with the player's aim.
- Only tested: the choice among line-ups that tie on both edits and right notes.

**Lengths set pitches, and harder hits sound brighter** (notes.stet, timbre.stet, speaker.stet).
- Proved: a longer bar rings lower. A clang's lowest tone has its note's pitch, and at least a
  twentieth of full volume even for the lightest graze.
- Proved: a ball that comes at a railing faster never has less force. Up to 800 cm a second, going
  7 cm a second faster always adds force. More force makes every tone louder, and the overtones gain
  more than the lowest tone does.
- Proved: for each clang, the synthesizer starts either all of those tones or none, and no others.
- Only tested: that it does start them, and all that the browser then does with them. So are the
  tuning to concert pitch, working out the ball's speed toward a railing, that no gale takes it past
  800 cm a second, and what happens while sound is starting or refused.

test/sound.mjs plays the built page in Chromium, and measures the samples that would reach the
loudspeaker: how many notes there are, and their pitch, timing, loudness, brightness and side, and
that they don't clip. It renders them offline, on its own clock, so it only imitates a browser's
rules about when sound may start. Nobody has checked the sound by ear.

**A number always gives the same courtyard** (levels.tests, tunes.tests). Shared addresses and saved
scores rely on this, and it's only tested. The tests compare sixty courtyards, and the first tune
that each number above 12 makes up, with the page's first version. slow/every-courtyard.sh compares
all 9,999. Run it after any change to the physics, the tunes or the layout, or to Stet's version.

**No score or star is ever lost** (progress.stet).
- Proved: recording a throw keeps the better score and any star, gives nothing more, and leaves the
  other courtyards alone. The first unsolved courtyard is the first without a score of 100.
- Only tested: that the page records just the throws that end, that nothing else changes the saved
  scores, and that older saves still open.

**No ball that's thrown after help earns a star** (round.stet, progress.stet, game.stet).
- Proved: a throw is marked as unaided or not when the ball leaves, and nothing changes that mark
  before it lands. It earns a star just when it's marked unaided and plays the phrase.
- Proved: every hint, and every Show me that plays, asks for the help to be remembered. Adding a
  courtyard to those that have had help adds no other, and drops none.
- Only tested: that the help is then remembered, and that the mark is right, across reloads and
  tabs. progress.tests plays random sessions in two tabs against a plain model of the rules.

**A notebook never loses its best entry or a pinned one** (notebook.stet, shelf.stet).
- Proved: a notebook has at most eight entries and three pins, no aim twice, and an entry for each
  pin. Adding a throw puts it first, and keeps the pins and the order of the rest. An entry goes only
  when there are nine, and it's the oldest that's neither best nor pinned. A pin is refused just when
  it would be the fourth.
- Proved: changing one courtyard's notebook leaves the others alone.
- Only tested: that the page adds just the throws that land, and that it picks the best by each
  entry's true score. notebook.tests also compares the rules with a plain model.
- Damage inside one saved notebook empties only that one. But they share one saved text, and if
  that's no longer JSON, they all count as empty.

**An entry and its replay are just the throw that was made** (round.stet, game.stet). Only the aim is
saved, so this relies on a number always giving the same courtyard.
- Proved: an entry's path, strikes and score are those of a real throw with its aim, and so are a
  chosen result's. A replay starts the throw whose result is showing from its beginning, and its
  strikes reach the speaker as any throw's do. Choosing never uses the speaker.
- Only tested: that choosing sets the aim, and that a replay leaves it alone.

**Only a real throw changes a score or earns a star** (round.stet, game.stet, app.stet).
- Proved: a result that's chosen from the notebook earns nothing. Showing it, or starting a replay,
  doesn't count as a throw or disturb a ball that's in the air. Neither is remembered as help.
- Proved: the rules that record a score and add an entry are used in just one place, the code that
  moves a ball on.
- Only tested: that this code records nothing when a replay, Listen or Show me ends.

**A skipped throw gets just what waiting would have given it, once** (round.stet, game.stet). Skip
works by moving the throw on eight seconds in one step.
- Proved: such a step always lands the ball, so long as the page's clock never runs backward. In one
  step or many, it lands with the same trail, line-up, score, throw number and right to a star.
- Proved: with no ball in the air, as after a skip, Skip leaves what's playing, the result and the
  throw number alone. Skip is never remembered as help.
- Only tested: that Skip does take that step, that the score, star and entry are then saved just
  once, and that the aim stays put. The random sessions in progress.tests skip too.

**A finger does only what it meant** (double_press.stet, dragging.stet, scrolling.stet,
display.stet). The rules for double presses, pinches, keeping still and keeping Skip in view are only
tested, with Chromium's emulated touches and not on a real phone. test/double_press.mjs,
test/fingers.mjs and test/messages.mjs play the built page in real time, slowed and zoomed.

test/picture.mjs reads screenshots, to check that each railing's foot stands out and that lines fade
behind the bars.

    stet prove --thorough
    stet test --thorough --scripts    # needs node and Chromium
    slow/every-courtyard.sh           # takes about four minutes

## Stet's parts

The page uses the starter's look, icons, and the widgets dialog, shortcuts, toasts and tooltips. It
leaves extra/data_table, since the line-up is two rows of notes whose order is their meaning, with
nothing to sort, filter or select. Nor is the notebook a table: it's at most eight buttons, in an
order that its rules fix.
