# How Many Zebras

A puzzle in a web page. A lion picks out animals by the places where their stripes break off. Slide,
tilt and flip the zebras until their stripes run into one another, and he counts one enormous animal
and thinks better of it. A second view shows what he sees.

It's written in Stet, whose pages are experimental, and it has only been tried in Chromium.

    stet run --watch    # serves it at http://127.0.0.1:8080
    stet test --scripts # needs Node 22.15 or later, and Chromium
    stet prove
    stet release        # writes the site to site/dist

## Playing

- **Drag** a zebra to slide it. Tilt it by its knob, the wheel or the slider, and double-click to
  flip it. The zebra whose middle is lower stands in front. The help lists keys for all of these.
- A press that ever strays more than **5 pixels** on the screen from where it began is a drag. A
  double click or a double tap only flips if neither of its presses was one.
- The plain stays still from a press to its release, on any screen, however it's scrolled. The page
  can't be scrolled in a drag, and Tab does nothing then. If a press leaves fewer seams to list, a
  scrolled page keeps the spare room at its foot until that's out of sight.
- The chosen zebra's **seams** are green where the stripes match and red where they break. One
  that's dropped close to a match shuffles into it. A seam that's too short shows how many of the 20
  matching stitches it has, in place of a percentage.
- The plain names the chosen zebra and each flagged one. **Tags** stay inside their picture, and
  move clear of each other and the knob wherever there's room. On a screen of any size, the plain's
  also keep off the zebras wherever there's room, each with a line to its place.
- Captions, notices and a win's buttons are outside the pictures, and a phone of 390 by 800 shows
  the count, both pictures and the toolbar at once.
- At any width from 360 pixels up, nothing runs off the side.
- **Move groups** slides, flips and tilts merged zebras as one animal, as is set out below.
- **Hint** outlines a place for one zebra, and a second press walks it there. If it's dropped by
  itself within 30 cm of the outline, it steps in, with the outline's tilt and flip. While a hint
  stands, the page names each zebra that it would get flagged: "This hides Zed for now".
- H counts as one press, however long it's held. The other shortcuts repeat.
- There are seven herds, of two to eight zebras, and any number of wild ones, which a link shares.
  A drag wins only where it ends, but each step of a key, the wheel or the slider counts.
- A **try** begins when a herd is first opened, and at each Start over, which also clears a hint's
  outline. It outlasts a reload, and tabs share it. In an older save, all of a herd's hints belong
  to its current try.
- Each Undo and Redo changes the board, or is disabled. A run of nudges or tilts is one step, or
  none if it ends where it began. In the middle of a drag, Undo puts it back and Redo is disabled.
- The beast's dialog gives this try's hints. A try that's won with none earns the star, whatever
  earlier tries took. An award never goes down.
- Undoing a Start over joins the two tries into one, with the hints of both, each counted once.
  Redo doesn't part them.
- Start over also works at the start, if the try has had a hint. Since that moves no zebra, it's
  undone along with the step before it. Like any other, it leaves nothing to redo.
- An address that names no herd leads to the first that was unsolved when the page was loaded.
- The browser remembers how each of the seven was left, and the 20 wild ones that were played last.
  A wild herd that's forgotten loses its award, its longest beast and its count of hints too, though
  a tab that still has it open keeps its try.
- If a herd's entry in the save can't be read, or has a negative count of hints, that herd alone
  starts afresh. A save that isn't JSON is set aside whole, under the key `progress.unread`.
- Tabs that have the same herd open show the same moves. A move or a Start over in one clears Undo
  in the others.

This must always hold:

- A drag moves a zebra only as the hand moves, apart from the shuffle and the step into a hint. The
  plain never shifts under it, and letting go doesn't flip it by itself.

## Moving a group

- With Move groups on, the zebras that will move are outlined, and the name reads "Ziggy + 2".
- A **flip** mirrors them about the chosen zebra's middle. A **tilt** turns them about it, each to
  the nearest centimeter. Then they slide in from the edge, by the least that fits.
- A run of tilts, or a drag, is worked out from where it began. It keeps the group that it began
  with, which stays outlined even if it merges or is covered on the way. Pressing Move groups ends
  a run of tilts, but not a run of nudges or a drag.
- In the middle of a drag, every flip, tilt and nudge acts on what's being dragged.
- An angle is **closed** if a zebra would tilt beyond 40°, if the group can't fit on the plain, or
  if, judged with no other zebra there, it would make more animals than it did or one would gain a
  flag. A flip that would do the last is refused.
- The knob and the slider take the nearest open angle, or of two, the smaller turn from where the
  run began. Q, E, the wheel, and the left and right arrows on the slider, take the first open angle
  at or beyond the one asked for, or else the last before it.
- A group that stops short of the angle asked for, or can't flip, says why until the next move. One
  that goes past that angle says nothing.
- A group that's dropped, or whose knob is let go, **shuffles** as one. If no slide finds a match,
  it may also turn from where it was dropped, by at most 8° and to an open angle. The chosen zebra
  moves at most 11 cm each way.

These must always hold:

- Flipping, tilting or shuffling a group never breaks it up or hides one of its zebras, judged by
  itself.
- A group moves as one piece, to within the rounding, and no other zebra stirs.
- No zebra leaves the plain or tilts beyond 40°.

## The longest beast

- A **beast** is any position that wins, and its length is the figure in the dialog, to a tenth of a
  meter. Each herd keeps its longest, or the earlier of two that are equally long.
- The dialog says "Your longest yet" when the zebras stand exactly as in the kept beast, and
  otherwise gives that one's length. It says neither if the herd has just been forgotten.
- **My longest**, or L, puts every zebra back as it stood, as one step to Undo. It's disabled if the
  herd has no beast, if the zebras already stand that way, or in the middle of a drag.
- A beast keeps the count of hints that it was won with, and My longest raises this try's to that if
  it's lower. Otherwise Start over and then L would turn any hinted win into a star. The ticket left
  this open. Like any hints, they stay through an Undo, and go at the next Start over.
- Those are the beast's own hints, and not new ones: the try gets the oldest that it lacks, until it
  has as many. The save records which try each hint was taken in, so this holds after a reload and
  in other tabs. An older save doesn't, so there a try and a beast share as many hints as they can,
  and a count that was already too high stays so.
- The beast outlasts reloads and Start over, and tabs share it. It goes when its herd is forgotten.
- In an older save, a herd that was left won has that position as its longest. Opening it doesn't
  count as playing it. A saved beast that doesn't win, as after an edit by hand, counts as none.

These must always hold:

- While a herd is remembered, its longest beast never gets shorter.
- My longest always brings back a win, of the length that the page gave.
- The dialog never gives more hints than were ever taken in that herd.
- A beast that took a hint never earns a star by being brought back.

## The rules

The brief, SPEC.md, leaves the figures open. These are the ones that were chosen.

1. A *seam* is all the visible boundary between two zebras, cut into *stitches* of about 3 cm on a
   zebra that's some 2.2 m long. A stitch matches if the stripes on its two sides have the same
   color, and run within 35° of each other. Eyes, muzzles, hoofs and tail tufts are decoration, and
   it's the stripes under them that count.
2. Two zebras merge when at least 20 stitches of their seam match, and those are enough of it for
   this lion. That's 55%, 55%, 58%, 60%, 62%, 65% and 68% in the seven herds, and 60% in a wild one.
3. The lion's count is the number of groups that merges join. A flagged zebra is still counted.
4. A zebra that's more than half hidden is flagged. A win is a count of one with none flagged.
5. A herd's code, such as `3` or `wild-5-1234`, always gives the same zebras.

## What's proved

`stet prove` shows these for every input, in calls that return. They share two gaps:

- They're about the rules. Measuring the zebras, and that the page gives the rules the right facts
  and shows their answers, are only tested, as the next section sets out.
- Those on saving are about one change to a save that has been read. Reading it is only tested. And
  the browser has no lock on it, so if two tabs save within a few milliseconds, one's move, award or
  beast may be lost, even in another herd.

**The lion**

- Given the stripes along a seam, it merges exactly when rules 1 and 2 say. It never does if half of
  it or more is broken. Each herd is dealt with its own number of zebras, and the lion of rule 2.
- Each zebra gets one figure for how much of it is hidden, and each pair one seam at most, with the
  lower zebra in front.
- Given the seams, two zebras are in one group exactly when a chain of merged seams joins them, and
  the count is the number of groups.
- Given how much of each zebra is hidden, the flags and the win are exactly as rule 4 says.
- A seam's percentage is rounded down, so it never shows the lion's figure without reaching it. A
  hidden zebra's is rounded up, so it's over 50 exactly when the zebra is flagged.

**Moves**

- No move takes a zebra's middle within 1.4 m of the plain's edge. One that's put beyond that stops
  at the nearest place, with the tilt and flip that were asked for.
- A group that slides keeps its shape and moves nobody else. Across and down alike, it goes the
  whole way, or until one of its zebras meets the edge.
- A flip mirrors a group exactly, and always has room. A turn changes each of its tilts by the same
  amount, and flips nobody. Neither stirs any other zebra, and no tilt is ever beyond 40°.
- A group that's flipped or turned over the edge slides in as one piece, by the least that fits.
- A group's flip or angle is refused exactly when a zebra would tilt too far, or no slide makes
  room, or the group, judged alone, would make more animals or gain a flag. The zebra that's named
  for tilting too far is the first that would.
- A turn takes the open angle that "Moving a group" calls for, provided that the angles that the
  page remembers as closed really are.
- A shuffle moves only what was dropped, and the chosen zebra by at most 11 cm across and 11 cm
  down. It flips nobody, and tilts them all alike, by at most 8°. A group slides as one piece, from
  where it was dropped or from an open angle.
- There's a hint for every position but a win, and it's a real move to a place on the plain.

**Saving**

- A win brings an award, and nothing else does. A herd gains its star exactly when it's won with no
  hint counted for this try. The counting itself is only tested.
- While a herd is remembered, its award never goes down, and its saved count of hints only does at a
  Start over. That count is never negative.
- Saving a move, a hint or a Start over changes no other herd, except to forget wild ones beyond 20.
  It never forgets one of the seven, or the herd that's being played.
- A position that's offered as a herd's longest beast is kept, with its count of hints, exactly when
  it wins and is longer than any that's kept. That changes no other herd, and forgets none. Nothing
  else changes a remembered herd's beast, so it never gets shorter.
- A saved beast is accepted exactly when it has the whole herd, on the plain, and wins.
- My longest puts every zebra where it stood in the beast, and leaves the try with at least the
  beast's hints. It does nothing in the middle of a drag, or if they already stand that way.
- The page writes to the save in just one function.

**Counting hints**

- Joining two tries gives just the hints that either had, each once. Raising a try to a beast's
  count gives exactly the larger count, keeps the try's hints, and adds only the beast's.
- An Undo leaves the try with no fewer hints than it had, or than any try that it joins.
- Neither an Undo nor that raise comes to more hints than were taken, provided that each was
  recorded just once. That recording is only tested.

**Tags and links**

- A tag that fits in its picture is put inside it. Given the places that are taken, it's clear of
  them if there's any room, and of the zebras' places too if there's room for that.
- A herd's code reads back as that herd, and no two herds share one.

**Checked on every call.** These three hold because the code tests its own answer.

- A herd is only dealt with an arrangement that wins.
- A shuffle is only made if it lowers the count and gets no zebra flagged that wasn't.
- A group is only flipped, turned or shuffled if, judged alone, it makes no more animals than it did
  and gains no flag.

## What's only tested

- The measuring that feeds those rules: which boundaries show, the color and direction of the
  stripes there, and how much of a zebra is hidden, which is sampled every 5 cm. It's compared with
  round zebras whose figures were worked out by hand. On the seven herds, solved and jumbled, it
  also has to equal a slow version that skips nothing, and come near to what's measured from a
  picture: within 2 points for what's hidden, and within 5 stitches and 5% for a seam.
- That a turn puts each middle at the nearest centimeter, and that judging a group alone leaves out
  just the other zebras. Every angle of groups from the seven herds is compared with a plain version.
- That the page turns the right group, from where its run or drag began, rules out only that turn's
  closed angles, and gives its reason just when it stops short. No test has a flip that's refused,
  since a mirror keeps a seam as it is in all but exact ties.
- Which zebras a hint is said to hide, and that a win's buttons are off the pictures.
- That a tag is off the zebras themselves. Their places are upright strips about 15 cm wide, with a
  margin of 4 cm, so a gap that's narrower than those, or under a belly, doesn't count as room.
- That a zebra's body is within 1.4 m of its middle, and so stays in the picture.
- That dealing finds a herd for a seed. It would give up after 100 tries, but never has in a test.
- That a code deals the same herd from one version to the next. The seven herds, and wild ones of
  each size, are held to fingerprints, and a save from the first version has to load as won.
- That following the hints ends in a win, and that a shuffle finds a match that's near.
- That the page saves each move, hint, win and Start over, and changes the save only as is proved
  above. A test compares every other herd's entry after each kind of step.
- That each hint is recorded once, and which tries an Undo joins. The count through Start over, My
  longest, Undo and Redo is compared with a plain list of tries and their numbered hints. Page tests
  take it through reloads, other tabs and older saves.
- Measuring a beast's length, which is compared with round zebras and the figures of a few wins.
- That the page offers each win as the longest beast, an older save's too, brings back only one that
  was accepted, and gives its length. Tests take it through reloads, Start over, Undo and two tabs.
- That a damaged entry costs only its own herd, for 17 kinds of damage.
- That each Undo and Redo changes the board, after any four of 16 steps and in longer random games.
- That the wild herds that are forgotten are those that have gone longest without a move or a hint.
- Dragging, the wheel, undo, saving, Back, and what the page shows. Undo is compared with a plain
  list of boards, and moves in three tabs with one board for each herd. Page tests read back the
  figures, and pixels from both canvases.
- That a drag never flips a zebra, and a shaky double click does. test/double_click.mjs sends
  Chromium the mouse's events, since a page test can't drag with the second press. A double tap was
  only tried by hand.
- That the plain stays still in a drag, on eight screens, with and without touch, scrolled or not.
  The tests' browser has no scroll bars that take up room, so those were only tried by hand.
- That no held key gives more than one step of a hint, and that those that slide and tilt repeat.
- That nothing runs off the side, at 16 widths from 360 to 2,560 pixels, with and without touch.
- That the tags agree with the count and the lists, and can be read. Each canvas lists the tags that
  it painted in `data-tags`, where tests read their words and places. The lion's digits are also
  read from the pixels, but other tags' ink is only checked for its length.

## The code

| In site/src | |
|-|-|
| rules/ | Seams, groups, the verdict and the board, with their claims, and the measuring |
| zebra/ | Grows a body and a coat from a skeleton |
| puzzle/ | Deals a herd by huddling it and growing the stripes together, finds shuffles and hints, and flips and turns groups |
| play/ | The page's state, the herds, the beasts, the hints, what's saved and what the lion says |
| picture/ | Paints the canvases |
| views/ | The markup and its styles, and what keeps the plain still in a drag |

A herd is dealt again from its seed on each visit, so a change to zebra/ or to the dealing would
change the coats in saved games and shared links. play/herds.tests is there to catch that.

The page uses Stet's look, icons, dialog, menus, toasts, tooltips, shortcuts and extra/undo. It
leaves extra/gestures and extra/zoomable, which pan and zoom a whole picture, where a drag here
moves or turns one zebra. It leaves extra/panes too, since both pictures keep a fixed shape. Its
notices aren't toasts, since each has to last just as long as its cause, and a turning knob would
pile them up.
