# How Many Zebras

How Many Zebras is a puzzle in a web page. A lion is watching a herd, and he picks out each animal
by the places where its stripes break off. You slide, tilt and flip the zebras until their stripes
run into one another. When he counts just one enormous animal, he thinks better of it, and you win.

## Win your first herd

The game is written in Stet, whose pages are experimental, and it has only been tried in Chromium.
With Stet and Node 22.15 or later, run this in the project's folder, and open http://127.0.0.1:8080.

    stet run

1. The first herd is "Two by Two". Zeke is on the left of the plain, Zara is on the right, and the
   lion counts 2. The smaller picture shows what he sees.
2. Press **Hint**. An outline over Zara's shoulder shows a good place for Zeke.
3. Press **Walk there**. Zeke goes to the outline, and the count falls to 1. A dialog then says:

       It has 2 heads and 8 legs, and is 2.7 meters long. The lion thinks better of it.
       Your longest yet
       Solved with 1 hint

4. To earn the herd's star, press **Keep looking** and then **Start over**, the round arrow. Drag
   Zeke to the same place yourself, and the dialog says "★ Solved without a hint".

## How the lion counts

1. Where two zebras overlap, all the boundary that shows between them is their **seam**. It's cut
   into **stitches** of about 3 cm, on a zebra that's some 2.2 m long.
2. A stitch **matches** if the stripes on its two sides have the same color, and run within 35° of
   each other. Eyes, muzzles, hoofs and tail tufts are decoration, so the stripes under them count.
3. Two zebras **merge** when at least 20 stitches of their seam match, and those are enough of it
   for this lion. That's 55%, 55%, 58%, 60%, 62%, 65% and 68% in the seven numbered herds, which
   have two to eight zebras. It's 60% in a **wild** herd, which is dealt at random.
4. Zebras that have merged, directly or through others, make a **group**. The lion's count is the
   number of groups, and a zebra that's alone counts as one.
5. A zebra that's more than half hidden is **flagged**, though it's still counted.
6. You **win** when the count is one and no zebra is flagged. A position that wins is a **beast**.

## The other rules

### Moving a zebra

- Click a zebra to **choose** it, drag it to slide it, and double-click it to flip it. Tilt it by
  its knob, the wheel or the slider. The zebra whose middle is lower stands in front.
- The help lists keys for all of these. They repeat when they're held, except for H, the hint's key.
- A press that ever strays more than 5 pixels on the screen from where it began is a drag. A double
  click or a double tap only flips a zebra if neither of its presses was one.
- A drag wins only where it ends, but each step of a key, the wheel or the slider counts.
- A zebra that's dropped close to a match **shuffles** into it, by at most 11 cm each way and 8°.
- A **run** is a series of tilts, or of nudges by the arrow keys. It's one step to Undo, or none if
  it ends where it began. In the middle of a drag, Undo puts the drag back and Redo is disabled.
  Each Undo and Redo changes the board, or else is disabled.

### Moving a group

- With **Move groups** on, the chosen zebra's group slides, flips and tilts as one animal. The
  zebras that will move are outlined, and the name reads like "Ziggy + 2".
- A flip mirrors them about the chosen zebra's middle, and a tilt turns them about it, each to the
  nearest centimeter. Then they slide in from the edge, by the least that fits.
- A run of tilts, or a drag, is worked out from where it began. It keeps the group that it began
  with, which stays outlined even if it merges or is covered on the way. In a drag, every flip, tilt
  and nudge acts on that group. Pressing Move groups ends a run of tilts, but no other run or drag.
- An angle is **closed** if a zebra would tilt beyond 40°, if the group can't fit on the plain, or
  if it would **break up**. That means that, judged with no other zebra there, it would make more
  animals than it did, or one would gain a flag. A flip that would break it up is refused.
- The knob and the slider take the nearest open angle, or of two, the smaller turn from where the
  run began. Q, E, the wheel, and the slider's left and right arrows take the first open angle at or
  beyond the one asked for, or else the last before it.
- A group that stops short of the angle asked for, or can't flip, says why until the next move. One
  that goes past that angle says nothing.
- A group that's dropped, or whose knob is let go, shuffles as one, within the same limits for its
  chosen zebra. Only if no slide finds a match does it turn, from the drop to an open angle.

### Hints, tries and stars

- **Hint** outlines a place for one zebra, and a second press walks it there. If that zebra is
  dropped by itself within 30 cm of the outline, it steps in, with the outline's tilt and flip.
- While the outline shows, the page names each zebra that it would get flagged, as in "This hides
  Zed for now".
- A **try** begins when a herd is first opened, and at each Start over, which also clears the
  outline and leaves nothing to redo. It outlasts a reload, and the beast's dialog gives its hints.
- A win marks the herd as solved. A try that's won with no hint earns the star, whatever earlier
  tries took. These are the herd's **awards**, and an award never goes down.
- Undoing a Start over joins the two tries into one, with the hints of both, each counted once. Redo
  doesn't part them.
- Start over also works at the start, if the try has had a hint. Since that moves no zebra, it's
  undone along with the step before it.

### The longest beast

- Each herd keeps its longest beast, or the earlier of two that are equally long, and Start over
  leaves it alone. A beast's length is the figure in the dialog, to a tenth of a meter.
- The dialog says "Your longest yet" when the zebras stand exactly as in the kept beast, and
  otherwise gives that one's length. It says neither if the herd has just been forgotten.
- **My longest**, or L, puts every zebra back as it stood, as one step to Undo. It's disabled if the
  herd has no beast, if the zebras already stand that way, or in the middle of a drag.
- A beast keeps the hints that it was won with. If this try has fewer, My longest gives it the
  oldest of those that it lacks, until it has as many. They aren't new hints, but like any others
  they stay through an Undo, and go at the next Start over.

### What's remembered

- A herd's code, such as `3` or `wild-5-1234`, always gives the same zebras, so a link shares a
  herd. An address that names no herd leads to the first that was unsolved when the page was loaded.
- The browser saves each herd's position, award and longest beast, and its try's hints, with the try
  that each was taken in. Tabs share all of these, and a move or a Start over in one clears Undo in
  the others that have that herd open.
- It remembers the seven herds, and the 20 wild ones that were played last. Any other is
  **forgotten** with all that was saved of it, though a tab that still has it open keeps its try.
- If a herd's entry in the save can't be read, or has a negative count of hints, that herd alone
  starts afresh. A saved beast that doesn't win counts as none. A save that isn't JSON is set aside
  whole, under the key `progress.unread`.
- An older save may not say which try a hint was taken in. Then a herd's hints all belong to its
  current try, which shares as many as it can with the beast, and a count that's too high stays so.
- If an older save has a herd that was left won, that position is its longest beast. Opening it
  doesn't count as playing it.

### What the page shows

- The chosen zebra's seams are green where the stripes match, and red where they break. A seam
  that's too short shows how many of the 20 matching stitches it has, in place of a percentage.
- The labels in the pictures are called **tags**, and they name the chosen zebra and each flagged
  one. They stay inside their picture, and keep clear of each other and the knob wherever there's
  room. On any screen, the plain's also keep off the zebras if they can, with a line to their place.
- Captions, notices and a win's buttons are outside the pictures. A phone of 390 by 800 shows the
  count, both pictures and the toolbar at once, and from 360 pixels up nothing runs off the side.
- In a drag, the page can't be scrolled and Tab does nothing. If a press leaves fewer seams to list,
  a scrolled page keeps the spare room at its foot until that's out of sight.

## What must always hold

1. A drag moves a zebra only as the hand moves, apart from the shuffle and the step into a hint.
   Letting go doesn't flip it by itself.
2. The plain stays still from a press to its release, on any screen, however it's scrolled.
3. No zebra leaves the plain or tilts beyond 40°.
4. A group moves as one piece, to within the rounding, and no other zebra stirs.
5. Flipping, tilting or shuffling a group never breaks it up or hides one of its zebras, judged by
   itself.
6. While a herd is remembered, its longest beast never gets shorter.
7. My longest always brings back a win, of the length that the page gave.
8. A beast that took a hint never earns a star by being brought back.
9. The dialog never gives more hints than were ever taken in that herd.

## What's proved

`stet prove` shows that the rules below hold for every input, in calls that return. The proofs don't
cover measuring the zebras, reading the save's text, or the page that feeds the rules and shows
their answers. Those on saving are about one change at a time. The browser has no lock on the save,
so if two tabs save within a few milliseconds, one's move, award or beast may be lost, in any herd.

**The lion**

- Given the stripes along a seam, it merges exactly as "How the lion counts" says, and never if half
  of it or more is broken. Each herd is dealt with its own number of zebras and its own lion.
- Each zebra gets one figure for how much of it is hidden, and each pair gets one seam at most, with
  the lower zebra in front. Given those, the groups, the count, the flags and the win are exact.
- A seam's percentage is rounded down, so it never shows the lion's figure without reaching it. A
  hidden zebra's is rounded up, so it's over 50 exactly when the zebra is flagged.

**Moves**

- No tilt is beyond 40°, and no zebra's middle comes within 1.4 m of the plain's edge. A zebra
  that's put beyond that stops at the nearest place, with the tilt and flip that were asked for.
- A group that slides keeps its shape. Across and down alike, it goes the whole way, or until one of
  its zebras meets the edge. A flip mirrors it exactly, and always has room. A turn changes each of
  its tilts by the same amount, and flips nobody. None of these stirs any other zebra.
- A group that's flipped or turned over the edge slides in as one piece, by the least that fits.
- A group's flip or angle is refused exactly when "Moving a group" says, and a zebra that's named
  for tilting too far is the first that would. A turn takes the right open angle, provided that the
  angles that the page remembers as closed really are.
- A shuffle moves only what was dropped, and the chosen zebra by at most 11 cm each way. It flips
  nobody, and tilts them all alike, by at most 8°. A group slides as one piece, from where it was
  dropped or from an open angle.

**Hints**

- There's a hint for every position but a win, and it's a real move to a place on the plain.
- Joining two tries gives just the hints that either had, each once. Raising a try to a beast's
  count gives exactly the larger count, keeps the try's hints, and adds only the beast's.
- An Undo leaves the try with no fewer hints than it had, or than any try that it joins. Neither an
  Undo nor that raise comes to more than were taken, provided that each was recorded just once.

**Saving**

- A win brings an award, and nothing else does. A herd gains its star exactly when it's won with no
  hint counted for this try.
- While a herd is remembered, its award never goes down, and its saved count of hints only does at a
  Start over. That count is never negative.
- The page writes to the save in just one function. Saving a move, a hint or a Start over changes no
  other herd, except to forget wild ones beyond 20, and never the one that's being played.
- A position that's offered as the longest beast is kept, with its hints, exactly when it wins and
  is longer than any that's kept. That changes no other herd, and nothing else changes a remembered
  herd's beast. A saved beast is accepted exactly when it has the whole herd on the plain, and wins.
- My longest puts every zebra where it stood, and leaves the try with at least the beast's hints. It
  does nothing in the middle of a drag, or if they already stand that way.

**Tags and links**

- A tag that fits in its picture is put inside it. Given the places that are taken, it's clear of
  them if there's any room, and of the zebras' places too if there's room for that.
- A herd's code reads back as that herd, and no two herds share one.

**Checked on every call.** These three hold because the code tests its own answer.

- A herd is only dealt with an arrangement that wins.
- A shuffle is only made if it lowers the count, and gets no zebra flagged that wasn't.
- A group is only flipped, turned or shuffled if that doesn't break it up.

## What's only tested

Everything else is only tested, mostly by tests that play the page in Chromium and read back its
words, figures and pixels. These are the parts that matter most.

- **Measuring** finds the seams, their stripes, a beast's length and how much of a zebra is hidden,
  which is sampled every 5 cm. It's compared with round zebras whose figures were worked out by
  hand. On the seven herds, the seams and what's hidden also have to equal a slow version's, and be
  near to a picture's: within 2 points for what's hidden, and within 5 stitches and 5% for a seam.
- **Dealing** gives up after 100 tries, but never has in a test. Fingerprints check that a code
  deals the same herd in each version. Tests also check that a body is within 1.4 m of its middle,
  that following the hints ends in a win, and that a shuffle finds a match that's near.
- **Turning** is compared with a plain version at every angle, for its rounding and for judging a
  group alone. Tests check which group the page turns, from where, which angles it remembers as
  closed, and the reason that it gives. None has a refused flip, which takes an exact tie.
- **Undo** is compared with a plain list of boards, and the **count of hints** with a plain list of
  tries. That covers which tries an Undo joins, and that each hint is recorded once.
- **Saving** each move, hint and Start over, offering each win as the longest beast, bringing back
  only an accepted one, and choosing which wild herd to forget are tested. Those tests include
  reloads, several tabs, older saves and 17 kinds of damage, and one checks the save's exact text.
- **The pointer and the keys** are tested for drags, double clicks, the wheel and held keys. The
  plain has to stay still on eight screens, and the page has to fit 16 widths up to 2,560 pixels.
- **Tags** are checked against the count and the lists. The lion's digits are read from the pixels,
  but other tags' ink is only checked for its length. Tags keep off upright strips of each zebra,
  about 15 cm wide with a margin of 4 cm, so a narrower gap, or one under a belly, isn't room.

Touch has only been simulated. No test covers a double tap, or scroll bars that take up room. Those
two were checked by scripts that weren't kept.

## Working on it

    stet run --watch    # serves the page, and follows your edits
    stet test --scripts # needs Chromium
    stet prove
    stet release        # writes the site to site/dist

| In site/src | What it does |
|-|-|
| rules/ | Measures and judges a herd, and keeps it on the plain. |
| zebra/ | Grows a body and a coat from a skeleton. |
| puzzle/ | Deals a herd, finds shuffles and hints, and flips and turns groups. |
| play/ | Keeps the game that's being played, and the save. Start at game.stet. |
| picture/ | Paints the canvases. |
| views/ | Has the markup and its styles, and follows the pointer and the wheel. |

A file's tests are beside it. Page tests whose subject spans several files, such as hints.tests, are
at the top of site/src, with the steps that they share in helpers.tests. A page test can't drag with
the second press of a double click, so test/double_click.mjs drives Chromium itself.

A herd is dealt again from its seed on each visit, so a change to zebra/, chance.stet or the dealing
would change the coats in saved games and shared links. play/herds.tests is there to catch that.

The page uses Stet's look, icons, dialog, menus, toasts, tooltips, shortcuts and extra/undo. It
leaves extra/gestures and extra/zoomable, which pan and zoom a whole picture, where a drag here
moves or turns one zebra. It leaves extra/panes too, since both pictures keep a fixed shape. Its
notices aren't toasts, since each has to last just as long as its cause, and a turning knob would
pile them up.
