# Reviews

Bugs 1 to 5 below have since been fixed, and a pinch now zooms.

## 2027-01-08, of cb45f5b

I played the built page in Chromium with mouse, touch and key events, in windows from 320 by 640 to
1920 by 1080. I tried double presses, drags that end outside the courtyard, Back, reloads, two tabs,
odd addresses, and storage that's blocked, full or damaged. 300 random throws in six courtyards, with
skips and pins, matched a scorer and a notebook that I wrote apart, and each started one note per
strike. Every courtyard opens, in under a second, with no sideways scroll at 320 wide. I didn't
listen to the sound, or use a real phone.

### Bugs, worst first

Each starts in a fresh browser. The first two start at `?yard=1`, on a touch screen of 390 by 844,
and their taps are 200 ms apart. They may be one fault, and a faster machine may need more slowing.

**1. A double tap in the songbook can give up a star for good.**
- Input: slow the CPU four times in DevTools, as for a modest phone. Open the songbook, and double
  tap "4. When the Saints" on its title, at (275, 222). Reload, and throw 1.5° right at power 78.
- Right: "★ 100%", which is what follows a single tap. The player never asked for help, and couldn't
  see Show me when they began to tap.
- Seen: the second tap presses Show me, which lay under the songbook, and the help is saved. The win
  shows "100%" with no star, and that browser can never earn it. Show me was pressed in all 16 tries
  with taps 150 or 250 ms apart, here and at 320 by 640. At this machine's full speed it took a
  second tap about half a second after the first.

**2. A double tap in the songbook throws a ball.**
- Input: at full speed, open the songbook and double tap "12. Ode to Joy" at (275, 728).
- Right: courtyard 12 opens and plays its tune. README.md says, "The second half of a double click or
  tap doesn't throw, if the first was on something else."
- Seen: the second tap presses Throw. The tune is cut off, and a ball that nobody aimed lands as
  "Throw 1", with 28% saved by the title and an entry in the notebook. It threw in all 8 tries with
  taps 150 or 250 ms apart. "11. Mary Had a Little Lamb", which opens faster, never did.

**3. The courtyard and Throw jump as Skip comes, when the page is scrolled down to the result.**
- Input: at 320 by 640, in courtyard 12, throw straight at power 50 and let it land. Scroll to the
  foot of the page to read the line-up and the notebook, and tap Throw, which is still in view.
- Right: nothing moves. The Skip ticket says of this screen, "Neither the courtyard nor Throw moves
  when it comes or goes", and README.md says so of any.
- Seen: both drop by 112 px as Skip appears, so Throw leaves the finger. After 3.5° right at power 47
  in courtyard 4 it's 185 px, or 101 px at 390 by 844, where nearly all of the courtyard is in view.
  Even the near miss in courtyard 1 (25° right at power 64) gives 17 px.

### For the owner to decide

README.md allows each of these, or doesn't rule it out. I saw them all.

- **One more stray note can wipe out a poor throw's score.** In courtyard 2 (F A C′), straight at
  power 50 plays C′ C for 25%. 10° left at power 50 plays C′ C D′, and gets "3 wrong" and 0%. That is
  the fewest edits, but SPEC.md also says that "one stray note never spoils the rest".
- **Two tabs that land in the same instant lose a star and an entry.** I made wins in courtyards 1 and
  2 land in the same millisecond, and one was lost in all 20 tries. A player is unlikely to manage it.
- **Damaged scores vanish without a word.** With the saved scores cut short, or one of them out of
  range, every courtyard's score and star is gone. The next landing starts them afresh, and keeps the
  old text under "progress.unread", which the page never offers. Damage to the record of help
  likewise counts as no help. I could only cause these by hand.
- **A skip while sound is starting drops all but one note.** With sound made to take 400 ms to start,
  I threw courtyard 12's win (42° right at power 81) as the first press, and pressed S at once. One
  of its seven notes sounded.

## 2027-01-08, of 73df170

The code hasn't changed since the review above, so its three bugs are still open. I looked where it
didn't, again in Chromium, and found nothing wrong with these:
- **Input:** drags that start on a ringing railing or meet a key or a dialog, keys behind a dialog,
  Caps Lock, a held Enter, and double taps on Skip at six scroll positions.
- **Screens:** 23 windows from 280 by 650 to 3840 by 2160, with a full notebook and 19 notes. I also
  tried forced colors, and text up to one and a half times its size.
- **Saving:** a page that Back brings back as it was, storage that fills and is then freed, and a
  save with 9,998 full notebooks, which opens in under a second.
- **Courtyards and sound:** the recorded throws of 65 made-up courtyards each won a star on the page.
  Skipping six throws of 16 to 18 notes didn't clip, and nor did twelve of 19 in quick succession.
  300 throws left no sound nodes or elements behind.

I didn't listen to the sound, or use a real phone. As the issue asked, I didn't check what README.md
calls proved.

### Bugs, worst first

Each starts in a fresh browser, on a touch screen.

**4. A double tap on Next courtyard can give up the next courtyard's star for good.**
- Input: at 375 by 667, open `?yard=11`, and scroll down 80 px, which brings Throw into view. Throw
  65° left at power 82, and skip. Slow the CPU two or four times in DevTools, and double tap Next
  courtyard at (280, 227), with the taps 200 ms apart. Reload, and throw 42° right at power 81.
- Right: "★ 100%", which is what follows a single tap. The player never asked for help.
- Seen: the page jumps to its top, the second tap presses Show me, and the help is saved. The win
  shows "100%" with no star, in all 12 tries. At this machine's full speed the star was kept in all
  4. Slowed four times, I also saw it once each on going to courtyards 4 and 10. It may be the same
  fault as bug 1, but the songbook plays no part in it.

**5. The page's own messages cover Skip on a phone.**
- Input: at 320 by 640, in courtyard 1, land four throws: 13°, 12°, 11° and 10° right, at power 8.
  Pin three, and try to pin the fourth. Tap the 13° entry, which scrolls the courtyard to the top of
  the window, and tap Throw.
- Right: Skip can be seen and pressed. The Skip ticket says of this screen, "I can see Skip and the
  courtyard together", and its case 7 has "Skip can be seen without scrolling".
- Seen: "A notebook has only three pins" hides all but the top 8 px of Skip, and a tap on Skip's
  middle does nothing. Left alone, the message stays about 12 seconds, which outlasts any throw.
  It also blocks Skip at 375 by 667, 390 by 844 and 667 by 375. In a browser without Web Audio,
  "Sound couldn’t start" covers Skip in the same way, and the next throw brings it back after Play on.

### For the owner to decide

- **The first throw on a phone moves the courtyard and Throw as Skip comes.** In the Skip ticket's
  case 7, the courtyard rises 32 px, because the welcome goes in the same moment. Throw rises with
  it, and at 390 by 844 it's 8 px. README.md allows the welcome's push, but the ticket says that
  neither moves.
- **Pinching the courtyard throws a ball, and doesn't zoom.** At 390 by 844, I spread two fingers on
  it, as one would to read the railings' small letters. That changed the aim to 34° left at power
  100, and threw.
