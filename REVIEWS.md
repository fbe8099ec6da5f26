# Reviews

## 2027-01-08, at f5e3936

### What was tried

All of it was on the built page, in Chromium. Touch screens and other keyboards were emulated.

- 100 random sketches were typed, transposed, added to, pinned, planned and undone, and 200 chords were
  asked for. The pedals, spellings, totals and charts agreed with a separate model that tries all 2,187
  settings. So did one line of all 588 chords. No proved rule failed.
- Odd chord names and separators, 2,000 cards, 200 cards set by hand, and copying a chart of 600 lines.
- Two tabs, a crash, full storage, six damaged saves, eleven Undo notices at once, and Undo after other edits.
- Transposing through all twelve keys in windows of nine sizes. The buttons never moved.
- The pitch of eight strings, the palm, letting go outside the harp, and the keys after a change of focus.

### Bugs, worst first

1. **A flat or sharp in parentheses changes the chord's root, with no warning.**
   - Input: Clear, and type `Dm7 G(b9) Cm` in the sketch's field.
   - Right answer: `G(b9)` is a chord on G with a flat ninth, and the parentheses are there to keep the flat
     off the G. The page should give a chord on G, or else add nothing and quote the name, as README.md
     says for one that it doesn't know.
   - What it did: it added Dm7, **G♭9** and Cm. The chart has `2. G♭9: left D♭ C♯ B♭; right E♮ F♭ A♭`, which
     sounds no G, B or D. Likewise `E(#9)` gives E♯9, `D(♭13)` gives D♭13, and `G♮♭9` gives G♭9. The chord
     field does the same with `G(b9)` and `E(#9)`. `G7(b9)` is read rightly.

2. **Clear and Remove freeze the page for longer and longer, even on a tiny sketch.**
   - Input: Clear. Then type `Cm7 F7 Bbmaj7 Ebmaj7 Am7b5 D7 Gm G7` 25 times over in one line (the 200 cards
     that README.md times), and Clear. Repeat that without reloading. Then type `C F G`, and remove F.
   - Right answer: each press takes about as long as it did at first, some 0.03 s, since the sketch is no larger.
   - What it did: Clear took 0.4 s in the 5th round, 3 s in the 10th, 11 s in the 15th and 53 s in the 25th.
     Removing one of the three cards then took **47 s**. A reload makes it quick again. It takes a long
     sitting to get there, as nothing shows until about 1,000 cards have been removed.

3. **On Dvorak and French keyboards, Shift turns a glissando key into a pedal.**
   - Input: hold Shift, as for the palm, and press the key marked `.` on Dvorak (key `>`, code `KeyE`), `,` on
     Dvorak (`<`, `KeyW`), or `,` on AZERTY (`?`, `KeyM`).
   - Right answer: a glissando, and no pedal moves. README.md says "Shift doesn't change what the playing
     keys do."
   - What it did: nothing played, and the pedals went to B♭, C♭ and A♯ in turn.

### For the owner to decide

Each of these was seen, and README.md allows it or leaves it open.

- **Should Undo bring a card back in the sketch's new key?** Remove E♭m7 from the sample, Transpose up, and
  Undo. The cards are Gmaj7, **E♭m7**, C♯dim7 and D6/9, in two keys, and nothing says so.
- **Should transposing be able to lose chosen pedals, with no Undo?** Up and then down leaves the sample with
  other pedals, and named F♯maj7, D♯m7, B♯dim7 and C♯6/9. A pin can't save a card's pedals, since it stops
  the whole transposition. That's README.md's open question.
- **Should a small b after a space be a flat?** `D bm G A` adds three cards, D♭m, G and A, and `D b G A` begins
  with D♭ major. Small letters are roots elsewhere, as in `g, d, em`, and some write minor chords that way.
- **Where should Undo put a card after a drag?** Remove E♭m7, drag D♭6/9 to the front, and Undo. The order is
  D♭6/9, **E♭m7, G♭maj7**, Cdim7, so two cards that nobody moved have changed places.
- **Should "Muffle them" stay off?** Switch it off for C major, and press Replay footwork. It's on again.
- **Should one bad card cost the whole sketch?** With one unknown kind of chord in the save, the sample stands
  in and the page says so. The old text is kept, but the page has no way to get it back.
- **Is it all right to lose a change between two tabs?** A script pressed Keep in both at the same moment, 20
  times. Only 20 of the 40 cards were kept. A person could hardly do that.
