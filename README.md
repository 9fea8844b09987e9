# A Tune off the Railings

Throw one ball into a windy courtyard of tuned iron railings, and try to make its ricochets play a
short melody. The page synthesizes all of its own sound. It's written in Stet, whose pages are
experimental, and it has been tried only in Chromium.

    stet run --watch    # serves the page, and prints its address
    stet release        # writes the site to site/dist

## Playing

Listen to the tune. Drag in the courtyard to aim, and let go to throw, or use the sliders, or the
arrow keys and T. The arrow is straight, but the ball bends the way the leaves blow. Afterward your
notes are lined up against the tune, each marked right, wrong, missing or extra, and the neighbors
light a window or two for a good try. **Hint** chalks the next leg of the recorded throw on the
ground, and **Show me** makes the whole throw.

The songbook has twelve familiar tunes, and courtyards 13 to 9999 have made-up ones. The address
names the courtyard, as in `?yard=10`, so you can send one to a friend. Your best scores stay in
your browser.

Where the brief was silent:
- A railing is a short run of bars of one length, which ring as one note.
- A throw ends silently in the hedge, or after eight seconds. The next has to wait until then.
- The score is `100 × (longest − edits) / longest`, rounded down, where `longest` is the size of
  the longer list of notes. Rhythm doesn't count, and the octave does.
- Of the line-ups with the fewest edits, the page shows one with the most right notes.
- A star is for a perfect throw with no help on that visit. Hints are forgotten when you leave.

## The rules that it keeps

The files named here are in site/src. A proof covers the calls that return.

**Every phrase comes from a real throw** (puzzle.stet). It's proved that a phrase has three to seven
notes, and is just what one throw plays in that courtyard and gale, under the same physics and the
same limits on aim as the player's throws. layout.stet finds a courtyard by planting railings in a
ball's way. Each one is checked as it's built: the phrase has to survive a slip of half a degree or
two points of power, and the recorded throw has to fail without the gale. That the search ends is
only tested, for all 9,999 courtyards, by slow/every-courtyard.sh.

**Each strike sounds exactly one note** (flight.stet, playback.stet, round.stet). It's proved that
a strike has its railing's note, and that each is handed over to be sounded once and in order,
however time is cut into frames. Leaving for another courtyard drops the rest of a throw. It's only
tested that each bounce makes one strike, that the ball never passes through a railing, and that the
page gives each strike to the speaker.

**The score uses the fewest edits** (scoring.stet, fewest_edits.stet). It's proved that the line-up
holds both lists in order, that no line-up has fewer edits, and that only the phrase itself scores
100. It's also proved that one stray note, wherever it falls, leaves every note of the phrase right
and the score at 75 or more, and that what's scored is the throw that was made. The choice among
equally good line-ups is only tested.

**Harder hits sound brighter** (timbre.stet). It's proved that every overtone's level, against the
note's own, rises with the force of the strike. That a faster, squarer hit has more force is only
tested. The tests check that a browser accepts the synthesizer's calls, but not what comes out.

**Lengths set pitches** (notes.stet). A pitch is worked out from its bar's length. The tuning is
only tested.

It's also proved that recording a score never lowers a best one or takes away a star. Everything
that the page draws, its controls and its storage are only tested.

    stet prove --thorough
    stet test --thorough --scripts
    slow/every-courtyard.sh    # takes about four minutes

A change to the physics, the tunes or the layout moves the railings that a number gives, and so the
aims that the page tests use.

## Stet's parts

The page uses the starter's look, icons, and the widgets dialog, shortcuts and tooltips. It leaves
extra/data_table, since the line-up is two rows of notes whose order is their meaning, with nothing
to sort, filter or select.
