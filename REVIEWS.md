# Reviews

## 2027-01-08, at f5e3936

### What was tried

All of it was on the built page, in Chromium. Touch screens and other keyboards were emulated.

- 100 random sketches were typed, transposed, added to, pinned, planned and undone, and 200 chords were
  asked for. The pedals, spellings, totals and charts agreed with a separate model that tries all 2,187
  settings. So did one line of all 588 chords. No proved rule failed.
- Odd chord names and separators, 2,000 cards, 200 cards set by hand, and copying a chart of 600 lines.
- Two tabs, a crash, full storage, six damaged saves, eleven Undo notices at once, and Undo after other edits.
- Transposing through all twelve keys in windows of nine sizes. The buttons never moved.
- The pitch of eight strings, the palm, letting go outside the harp, and the keys after a change of focus.

### Bugs, worst first

1. **A flat or sharp in parentheses changes the chord's root, with no warning.**
   - Input: Clear, and type `Dm7 G(b9) Cm` in the sketch's field.
   - Right answer: `G(b9)` is a chord on G with a flat ninth, and the parentheses are there to keep the flat
     off the G. The page should give a chord on G, or else add nothing and quote the name, as README.md
     says for one that it doesn't know.
   - What it did: it added Dm7, **G♭9** and Cm. The chart has `2. G♭9: left D♭ C♯ B♭; right E♮ F♭ A♭`, which
     sounds no G, B or D. Likewise `E(#9)` gives E♯9, `D(♭13)` gives D♭13, and `G♮♭9` gives G♭9. The chord
     field does the same with `G(b9)` and `E(#9)`. `G7(b9)` is read rightly.

2. **Clear and Remove freeze the page for longer and longer, even on a tiny sketch.**
   - Input: Clear. Then type `Cm7 F7 Bbmaj7 Ebmaj7 Am7b5 D7 Gm G7` 25 times over in one line (the 200 cards
     that README.md times), and Clear. Repeat that without reloading. Then type `C F G`, and remove F.
   - Right answer: each press takes about as long as it did at first, some 0.03 s, since the sketch is no larger.
   - What it did: Clear took 0.4 s in the 5th round, 3 s in the 10th, 11 s in the 15th and 53 s in the 25th.
     Removing one of the three cards then took **47 s**. A reload makes it quick again. It takes a long
     sitting to get there, as nothing shows until about 1,000 cards have been removed.

3. **On Dvorak and French keyboards, Shift turns a glissando key into a pedal.**
   - Input: hold Shift, as for the palm, and press the key marked `.` on Dvorak (key `>`, code `KeyE`), `,` on
     Dvorak (`<`, `KeyW`), or `,` on AZERTY (`?`, `KeyM`).
   - Right answer: a glissando, and no pedal moves. README.md says "Shift doesn't change what the playing
     keys do."
   - What it did: nothing played, and the pedals went to B♭, C♭ and A♯ in turn.

### For the owner to decide

Each of these was seen, and README.md allows it or leaves it open.

- **Should Undo bring a card back in the sketch's new key?** Remove E♭m7 from the sample, Transpose up, and
  Undo. The cards are Gmaj7, **E♭m7**, C♯dim7 and D6/9, in two keys, and nothing says so.
- **Should transposing be able to lose chosen pedals, with no Undo?** Up and then down leaves the sample with
  other pedals, and named F♯maj7, D♯m7, B♯dim7 and C♯6/9. A pin can't save a card's pedals, since it stops
  the whole transposition. That's README.md's open question.
- **Should a small b after a space be a flat?** `D bm G A` adds three cards, D♭m, G and A, and `D b G A` begins
  with D♭ major. Small letters are roots elsewhere, as in `g, d, em`, and some write minor chords that way.
- **Where should Undo put a card after a drag?** Remove E♭m7, drag D♭6/9 to the front, and Undo. The order is
  D♭6/9, **E♭m7, G♭maj7**, Cdim7, so two cards that nobody moved have changed places.
- **Should "Muffle them" stay off?** Switch it off for C major, and press Replay footwork. It's on again.
- **Should one bad card cost the whole sketch?** With one unknown kind of chord in the save, the sample stands
  in and the page says so. The old text is kept, but the page has no way to get it back.
- **Is it all right to lose a change between two tabs?** A script pressed Keep in both at the same moment, 20
  times. Only 20 of the 40 cards were kept. A person could hardly do that.

## 2027-01-08, a second review, at dddcc88

The code is the same as in the review above, so its bugs and questions still stand.

### What was tried

This one looked at the hands, the feet and the sound, on the built page in Chromium. Touch screens were emulated.

- All 47 strings at all three notches, measured from the samples. Each was in tune. Repeated wild sweeps in
  four tunings didn't clip, and 900 sweeps in a row didn't slow the page. No note of a first sweep was lost.
- Clicking, tapping and dragging pedals, their arrow keys, a click during footwork, and two fingers at once.
- Moving cards by the mouse, the keys and the handle, double clicks, and `Esc` in Help and Chart.
- All 336 chord buttons in windows of eleven sizes, and high contrast. Of 180 "Add" buttons, none lost a note.
- Six crashes, a change straight after one, Back, a frozen tab, and storage that's blocked. No card was lost.
- Pin, Remove, Clear, Undo and Play on 1,000 cards. The slowest was undoing Clear, at 1.6 s.
- About 70 more odd chord names, and 1,350 random clicks, keys and drags. Nothing panicked.

### Bugs, worst first

Neither loses a card, and both go right at the second try.

1. **On a phone that's 360 wide, a pedal that's dragged up jumps back, and the chord is lost.**
   - Input: a first visit at 360 by 800, by touch. Tap the root C and then C major, and let the feet finish.
     Drag the G pedal from the middle of its natural notch to the middle of its flat notch, and let go.
   - Right answer: G♭, as at 375 and 390 wide. README.md says "click or drag a pedal".
   - What it did: the pedal touched G♭, all the pedals jumped up by 23 pixels under the finger, and it ended at
     **G♮**. So no pedal had changed, but the marks on D and A were gone, and C major had become C6/9. From all
     natural, 72 of the 336 chord buttons shift the pedals like that at 360 wide, and 175 do at 344. At 320,
     after Csus2, the same drag upward passes through G♯.

2. **After a click on a card's handle, a click in a field doesn't take the keyboard, and typing moves the pedals.**
   - Input: a first visit. Click the six dots of G♭maj7 once, without dragging. Click the sketch's field, type
     `Cm7 Bb Eb`, and press Enter.
   - Right answer: three cards are added. README.md says that typing doesn't move the harp's pedals.
   - What it did: the keyboard stayed on the handle, the field stayed empty, and nothing was added. The harp
     went to **B♭, F♯ and A♯**. Pedals that had been set by hand would be lost that way, with no Undo. The chord
     field does the same, and so does a tap. A real drag of the card doesn't cause it.

### For the owner to decide

Each of these was seen, and README.md allows it or leaves it open.

- **Should a card that's picked up look picked up?** After a click on its handle, it has only a faint black
  shadow on the dark panel. Twenty seconds later, a click on Cdim7 didn't play that card. It reordered the
  sketch to E♭m7, Cdim7, G♭maj7 and D♭6/9, with no notice and no Undo.
- **Is `C(9)` a ninth, or an added ninth?** It gives C9, with a B♭, and `Am(9)` gives Am9. Many charts write
  those for Cadd9 and Am(add9), which have no seventh. The first review's bug 1 is about parentheses too.
- **Should a swipe that starts on a pedal scroll the page?** On a phone, the pedals lie between the harp and
  the chords. Swiping up from the G pedal after C major scrolls nothing, sets G♭ and lifts the marks.
- **Does the page have to fit at 320 wide?** It scrolled sideways after 37 of the 336 chord buttons, pressed
  in order. It never did at 344 or wider.
