# Reviews

## 2027-01-09, at 196dba1

Played the built page in Chromium, by mouse, touch, wheel and keys, at a laptop's and a phone's size.
Tried odd addresses, damaged and older saves, the herd of eight in a heap, hidden and frozen tabs,
Back to a cached page, and a tab of the previous version. Took 330 random steps in pairs of tabs,
checking the award and the longest beast against a plain model. Dealt 840 wild herds, of every size,
and followed the hints to a win from the start and from a jumble in each. Found nothing wrong with
the count, the flags, the dealing or the hints' moves. No step that was timed took over 0.4 s.

### Bugs

1. **A drag that comes just after a click flips the zebra when it's dropped.**
   - Input: in herd 1, Zara is unflipped at (330, 240, 0) and Zeke at (520, 140, -7). Click Zeke to
     choose him, press again within the double-click time, drag him for a second to (372, 180), and
     let go. This had no real mouse: the second press and its release were sent to Chromium with a
     click count of 2, which is how it's told of a quick second press.
   - Right: he stands unflipped at (372, 180, -7), the count is 1 and the beast's dialog opens, as
     happens with a count of 1. In README.md a drag slides a zebra, and this one went 1.5 m.
   - Seen: the count is 1 until he's let go. Then he's flipped, at (372, 180, 7), the count is 2 and
     no dialog opens, though herd 1 has gained its star. A drop on open grass flips him too.

2. **The dialog counts hints that were never taken.**
   - Input: with nothing saved, open herd 2 and press H until it's won. The dialog says "Solved with
     2 hints". Close it. Press Start over, My longest, Undo and Undo, and then See the beast.
   - Right: "Solved with 2 hints". Joined tries have "the hints of both", and only two were ever
     taken in this herd.
   - Seen: "Solved with 4 hints", which outlasts a reload. Each round adds more: herd 1, won with
     one hint, goes on to 2, 3 and 4.

### For the owner to decide

Each of these was seen, and README.md allows it or doesn't say.

- **A stray L costs a try its star.** Win herd 1 with a hint, press Start over, L and Undo, and win
  by hand. It's "Solved with 1 hint", with no star. Only the help warns of this.
- **The outline can show fewer zebras than the next move takes.** In herd 1, with Zara at
  (330, 240, 0), Zeke chosen at (372, 180, 13) and Move groups on, press Shift+Q four times. They
  merge, but the name still reads "Zeke", with no "+ 1". F then flips Zara too.
- **A wild herd's beast goes without a word,** with its award, once 20 others have had one nudge
  each. That's so even while a tab has it open and won.
- **Tabs that save at the same moment undo each other's moves, even in different herds.** Herds 1
  and 2 were each sent 40 nudges by turns, and lost up to 11. A person could hardly be that fast.
- **Going back to the previous version loses beasts.** With 493c44e loaded after this version, one
  nudge in herd 2 dropped herd 1's. A tab that was merely left open from before didn't.
- **A beast that can't be read costs its herd the star too,** as with a tilt of -70 in the save.

## 2027-01-09, at b334b1a

The code is as it was for the review above, so this one looked elsewhere. Played the built page in
Chromium at 13 sizes of screen, scrolled to the bottom. Tried keys with the slider, the help, the
menu or the dialog in focus, Caps Lock and a Cyrillic layout, a burst of keys through a win, a second
finger or button, a canceled touch, Back in the middle of a drag, and storage that's full or blocked.
Made 135 random drags of a won herd, with flips, tilts and other keys in the middle of them: each
kept its shape and its win, and Undo and Redo were exact. Called the rules directly to deal 7,000
more wild herds, all of which were dealt, and to shuffle 2,253 drops that were near a match.

### Bugs

1. **On a phone that's scrolled down to the seams, touching a zebra throws it up the plain.**
   - Input: a touch screen of 390 by 800, as Chromium emulates it, with nothing saved. Open herd 7
     and tap the hint's button four times. Swipe to the bottom of the page, to read Zeke's seams.
     Put a finger on Ziggy, at (169, 370), slide it 20 pixels straight to the right, and lift it.
   - Right: Ziggy is at (227, 370), as he is if the page isn't scrolled. A drag slides a zebra with
     the finger, and the finger went neither up nor down.
   - Seen: the plain jumps 46 pixels down at the touch, and Ziggy ends at (227, 237), 1.3 m too high.
   - It breaks a win too. Follow herd 7's hints to the win, reload, scroll to the bottom, and touch
     Zinnia, at (322, 311), with a slip of one pixel. She lands at (325, 155), and the count is 2.
     Undo puts her back.

### For the owner to decide

Each of these was seen, and README.md allows it or doesn't say.

- **Holding H down gives the whole puzzle away.** Thirty repeats of the key, about a second's worth,
  take eight hints and win herd 7. That win stays as the longest beast until it's beaten.
- **A reload drops a hint's outline, but still counts it.** In herd 2, press H, reload and press H.
  No zebra has moved, and the try has had two hints.
- **A double click on the knob flips whichever zebra is under it.** In herd 1, with Zara chosen at
  (330, 290, 0) and Zeke at (330, 180, 0), a double click on her knob flips Zeke.
- **A shuffle can miss a match that's 1 cm away.** In herd 1, with Zara at (330, 240, 0), drop Zeke
  at (224, 209, -11), both unflipped. He stays there, and one press of the left arrow wins. That was
  so for 7 of 944 such drops, and for none of 1,309 near the other six herds' own solutions.
- **A drag whose release never reaches the page goes on.** The zebra follows a mouse that has no
  button down. A context menu might cause that, but here the release was just left out.
- **A phone on its side shows only the zebras' top halves at first,** in herd 1 at 844 by 390.
