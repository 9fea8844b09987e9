# A Tune off the Railings

This is a game of aiming and listening. The page plays a short tune, and you throw one ball into a
windy courtyard of tuned iron railings, trying to make its ricochets play that tune back. It's a web
page with no server, and it synthesizes all of its own sound.

It's written in Stet, whose pages are experimental. It has been tried only in Chromium, and nobody
has checked it by ear or on a real phone.

## Running it

    stet run --watch    # serves the page, and prints its address
    stet release        # writes the site to site/dist

For a first throw, open that address with `?yard=1` on the end.

1. Press **Hear the tune**. It plays E D C, which begins "Three Blind Mice".
2. Set **Direction** to 28.5° right and **Power** to 64. The buttons beside each slider move it one
   step.
3. Press **Throw**. The ball plays E D C, and "★ 100%" appears beside the title.

## The rules

### Courtyards

The songbook has twelve familiar tunes, and courtyards 13 to 9999 have made-up ones. The address
names the courtyard, so you can send one to a friend. You enter a courtyard with the aim straight at
power 50, no result showing and no chalk.

A railing is a short run of bars of one length, which ring as one note. Only its foot is solid, and
that's painted in its note's color. The trail, the chalk and the arrow's shaft fade where they pass
behind the bars.

### Aiming and throwing

Drag in the courtyard to aim and let go to throw, or use the sliders, or the arrow keys and **T**.
The arrow is straight, but the ball bends the way the leaves blow. Leaving the courtyard or choosing
an entry from the notebook calls off a drag of the arrow, and leaving lets go of a slider too.

A throw lands when it ends silently in the hedge, or after eight seconds, even in mid-air. It counts
only then, so one that's left in the air is lost. Until it lands, Throw, Listen, Show me, Replay and
choosing an entry do nothing. Each of those five cuts short a tune, a Show me or a replay that's
playing, and so does leaving.

### Skipping the wait

While your own ball is in the air, **Skip** shows in the courtyard's top left corner, and **S** does
the same. The throw lands at once, with just the number, result, star and notebook entry that
waiting would have given it. It counts once however often you press, and your aim stays put. At any
other time there's no Skip, and S does nothing, even to the focus or the scrolling. If Skip has the
focus when it goes, Throw gets it without scrolling.

### Scoring

Your notes are lined up against the tune, and each place is marked right, wrong, missing or extra.
Of the line-ups with the fewest edits, the page shows one with the most right notes. The score is
the percentage of its places that are right, rounded down. Rhythm doesn't count, and the octave
does. The neighbors light more windows for a better score, and a courtyard's best score and any star
show beside its title once a throw has landed there.

One stray note leaves an otherwise perfect throw 75% or more, but it can take a poor throw to 0%.
Against F A C′, the notes C′ C score 25%, and C′ C D′ score nothing.

### Help and stars

Help is **Hint**, which chalks the next leg of the recorded throw on the ground, and **Show me**,
which makes the whole throw. Nothing else is help, and nor is a Show me that does nothing because
your ball is in the air. Help alone gives a courtyard no score.

A perfect throw earns a star just when no help had ever been taken in that courtyard, in any tab of
this browser, before the ball left. While the star can still be earned, the page says that help
gives it up. Once earned, it stays.

### The notebook

Each courtyard has a notebook of your throws, newest first, with each one's direction, power, notes
and score. Every throw that lands goes in, even a silent one, and nothing else does. There's one
entry for each aim, so throwing that aim again moves it to the front, with any pin.

The best entry has the highest score and is the newest of equals, even at 0%. Its path lies on the
ground as a faint blue band. You can pin three entries, even while a ball is in the air, and the
page refuses a fourth and says why. A notebook holds eight entries. When a ninth lands, the best is
chosen among all nine, and the oldest that's neither best nor pinned goes.

Choosing an entry silently sets your aim to it, and shows its trail, line-up and score as they
landed. **B** chooses the best. **Replay**, or **R**, plays the throw whose result is showing with a
blue ball, at the usual speed even if it was skipped, and leaves your aim and that result alone.
Neither choosing nor a replay counts as a throw or reorders the notebook.

### Sound

**Listen** plays the tune, and pressing one of its notes plays that note. Each strike sounds one
note. After a skip, those that were yet to come play in order as a quick run, a tenth of a second
apart, or closer if that's needed to fit them in half a second. Nothing waits for the run or cuts it
short, so it may overlap whatever you start next.

Notes that fall while the browser is starting its sound are dropped, except that the latest is
played if it's less than a second late. If the browser refuses to start sound, or has none, the page
says so and plays on. A browser that only keeps the page waiting hasn't refused. Each press that
would make a sound tries again, and the message goes once sound starts. **Play on** hides it until
the next refusal.

### Saving

Scores, stars, help and notebooks stay in your browser, and a change in one tab shows in the others.
If another tab pushes out the entry that you chose, its result stays in view and can be replayed. If
two tabs save within a few milliseconds, one's change can be lost.

Scores, help and notebooks are saved apart, so damage to one spares the others. If the scores or the
help can't be read, they count as empty for every courtyard, and the page doesn't say so. Damage
inside one notebook empties only that one, but they share one saved text, and if that's no longer
JSON they all count as empty.

An older save keeps its scores and stars. If it has no record of help it counts as having had none,
and if it has no notebooks they start empty, so the score by the title may be higher than any
entry's.

### Stray presses and pinches

The second half of a double tap or click never presses something that wasn't under the first.
- A second half begins within half a second of the first's lifting, and within 30 px of it on the
  screen. That goes by when you pressed, however long the page takes to answer.
- It counts if it's on the control that the first pressed, so quick presses on one button all count.
  In the courtyard it counts only if that hasn't moved. Anywhere else it does nothing, even on the
  edge of a neighboring button that was there all along.
- A press that's dropped doesn't start the half second again. Neither a scroll nor a key is half of
  a double press.

For half a second after Skip goes, a press on its place does nothing, so one that comes just too
late throws no ball.

Two fingers zoom the courtyard, as they do the rest of the page, and one finger aims and throws at
any zoom. A second finger anywhere on the page calls off a drag of the arrow or of a slider. Your
aim goes back to what it was, and neither finger can aim or throw until both have lifted.

### What stays in view

In a window of at least 832 by 704, the notebook fits under the courtyard, and a long list or
line-up scrolls in its own panel. In a smaller one the page scrolls. Choosing an entry, Replay and
every shortcut but T and S bring the courtyard into view.

Neither the courtyard nor Throw moves as your ball leaves or lands, however far you've scrolled. If
a throw makes the page too short for that, blank room stays at its foot until you scroll up. The one
exception is on a small screen, where the welcome pushes the courtyard down a little until play
begins.

The welcome, Next courtyard and Skip hide no railing, unless Skip's corner is scrolled or zoomed out
of view. Then Skip slides to stay in view at its usual size, so long as enough of the courtyard
shows to hold it.

No message covers any of Skip. Messages lie over the page's title, and move to the right of Skip's
place once the title is scrolled away or the page is zoomed, unless Next courtyard is showing. The
message that your changes couldn't be saved is at the window's foot, always to Skip's right.

## What is proved, and what is only tested

    stet prove --thorough
    stet test --thorough --scripts    # needs node and Chromium
    slow/every-courtyard.sh           # takes about four minutes

The .stet and .tests files are in site/src, and the .mjs scripts are in test. Each file of tests is
named for its rule, and player.tests has the steps that they share.

What the page draws, what each button, key and drag does, and all saving and loading are only
tested. A proof says nothing about code that crashes or never finishes. Those in game.stet,
sounding.stet and speaker.stet also rely on Stet's experimental model of a page.

**Tunes** (puzzle.stet, levels.stet). It's proved that a tune has three to seven notes, that a throw
which a player could make plays it, and that Listen and Show me start that throw unless your ball is
in the air. Each layout is checked as it's built, and it's proved that one that fails is never used:
the tune must survive a slip of half a degree and two points of power, the starting aim mustn't win,
and the recorded throw must need the gale.

It's only tested that some layout passes, and that a number always gives the same courtyard, which
addresses, scores and notebooks rely on. levels.tests compares sixty courtyards, and
slow/every-courtyard.sh all 9,999. Run that after any change to the physics, the tunes, the layout
or Stet's version.

**Strikes** (flight.stet, ricochets.stet, playback.stet, game.stet, sounding.stet). It's proved that
a flight has just one strike for each bounce, with its railing's note, and that the speaker gets
each once, in order and at its own force, at any frame rate, unless the flight is cut short. The
only other note that it gets is one that you press while no strike is expected. That press, Throw,
Skip, Listen, Show me and Replay all ask the browser to start sound, which only speaker.stet may
use.

The physics is only tested, including that the ball never passes through a railing. So are that the
page keeps a throw moving, when it expects a strike, and a skip's run.

**Pitch and brightness** (notes.stet, timbre.stet, speaker.stet). It's proved that a longer bar
rings lower, and that a clang's lowest tone has its note's pitch and at least a twentieth of full
volume. A faster hit never has less force, and up to 800 cm a second, 7 cm a second more always adds
some. More force makes every tone louder, and the overtones gain most. The synthesizer starts all of
a clang's tones or none, and no others.

It's only tested that it does start them, and what the browser then does. So are concert pitch, the
ball's speed toward a railing, that no gale takes it past 800 cm a second, and sound that's starting
or refused. sound.mjs and refusal.mjs measure samples that they render offline, so they only imitate
a browser's rules about starting sound.

**Scoring** (scoring.stet, fewest_edits.stet, round.stet). It's proved that the throw that was made
gets the line-up and score described above, that only the tune itself scores 100, and that a stray
note adds at most one edit and leaves a perfect throw at least 75%. In a line-up of up to 100
places, a right note earns something. No throw scores less than under the formula that older saves
used. The choice among line-ups that tie completely is only tested.

**Best scores and stars** (progress.stet, round.stet, game.stet, app.stet). It's proved that
recording a throw keeps the better score and any star, and changes nothing else, and that the first
unsolved courtyard is the first without 100. A throw earns a star just when it plays the tune and
was marked unaided as it left. Every hint, and every Show me that plays, asks for help to be
remembered, and Skip, choosing and Replay never do. Remembering adds one courtyard and drops none.
Only the code that moves a ball on can record a score or add an entry.

It's only tested that this code records just the throws that land, that nothing else changes the
scores, and that help is remembered and the mark is right across reloads and tabs. stars.tests plays
random sessions in two tabs against a plain model.

**The notebook** (notebook.stet, shelf.stet, round.stet). Its rules for size, order, pins and which
entry goes are proved, and so is that changing one notebook leaves the others alone. It's proved
that an entry, a chosen result and a replay are the real throw with that aim, that a chosen result
earns nothing, that choosing is silent, and that neither it nor a replay counts as a throw or
disturbs one. It's only tested that the page picks the best by true scores, that choosing sets the
aim, and that a replay leaves it alone.

**Skipping** (round.stet, game.stet). It's proved that one step of eight seconds lands a ball just
as waiting would, so long as the clock never runs backward, and that with no ball in the air, Skip
leaves what's playing and the result alone. It's only tested that Skip takes that step, that the
throw is saved once, and that the aim stays put.

**Fingers and the view** (stray_presses.stet, dragging.stet, keeping_still.stet, in_view.stet). All
of these rules are only tested, with Chromium's emulated touches.

## Stet's parts

The page uses the starter's look, icons, and the widgets dialog, shortcuts, toasts and tooltips. It
leaves extra/data_table, since the line-up is two rows of notes whose order is their meaning, with
nothing to sort, filter or select. Nor is the notebook a table: it's at most eight buttons, in an
order that its rules fix.
