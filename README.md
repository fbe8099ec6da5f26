# Seven Pedal Harp

A 47-string concert harp in a web page, which synthesizes its own sound. Ask it for a chord, and it
finds the pedals that make a whole glissando that chord, and shows each foot what to do. It
can also plan the pedals of a whole progression, try it in other keys, and write the harpist's chart.

It's written in Stet, whose pages are experimental. It has been tried only in Chromium.

    stet run --watch      # serves the page, and prints its address
    stet test --scripts   # needs Node 22.15 or later, and Chromium
    stet prove
    stet release          # writes the site to site/dist

## How to play

| To | Do this |
|-|-|
| Sweep | Drag across the strings. Faster is louder. `.` and `,` play a glissando up or down |
| Damp | Drag with Shift or the right button, or choose Palm. `Esc` damps everything |
| Work the pedals | `Q` to `U` are flat, `A` to `J` natural and `Z` to `M` sharp, in the pedals' order, D C B E F G A. Or click or drag a pedal |
| Ask for a chord | Pick a root and then a chord, or type a name such as `F#m7b5` |
| Build a progression | Keep tunings in the sketch, drag them into order, and press Play. `1` to `9` bring one back |
| Type a progression | Type a line such as `Dm7 G7, Cmaj7` or `C - F - G` in the sketch's field, and press Enter |
| Plan its pedals | Press Plan. Pin a card first if it has to keep its pedals |
| Try another key | Press Transpose down or Transpose up, the arrows beside Plan |
| Write the harpist's part | Press Chart, and then Copy |

## Plans, pins and the chart

- **Plan** chooses the pedals of the whole sketch, and cards keep their order and chords. A planned
  card muffles only the letters that it must, and leaves those pedals where the card before had them.
  It sounds as many of its chord's notes as any setting can, and never B♯ with C♭, or E♯ with F♭.
- Of such plans it takes the fewest moves, then the fewest notches passed, and then the most naturals.
  The first card's pedals are free, muffled or not. A sketch that's already such a plan is left alone.
- Plan works around pinned cards, and those that were set by hand. Pins are saved, and an older
  sketch opens unpinned.
- **Undoing a plan** gives the cards that are still there their earlier pedals, unless they're now
  pinned, and keeps every other edit. That holds even if a later plan has changed those pedals.
  A card that's now in another key is left alone, since its earlier pedals were for another chord.
  One that has come back to its key gets them, however it's now spelled.
- **A typed line** is split at commas, bar lines, and spaces before a capital A to G. Each name is a
  bare root or one that the chord field knows, in full. The chords go at the end, planned as though
  the earlier cards were pinned. If a name isn't known, nothing is added, and the page quotes it.
- **A flat or sharp belongs to the root** only if it comes straight after the letter, in both fields. If
  a space, a parenthesis or a natural sign stands between them, as in `G(b9)` or `D bm`, the name isn't
  known. Anywhere else in a name those are passed over, so `G7(b9)` is G7♭9, and `C(9)` is C9.
- **A dash that stands alone** in a typed line separates chords, as a comma does. A dash is `-`, `–` or
  `—`, and it stands alone if each side of it is a space, a comma, a bar line or an end of the line.
  Any other dash is part of a name. So `C - F - G` is three major chords, `C-` is Cm, and `C-F-G` is
  refused. In the chord field, `C -` is Cm.
- **Typed cards come into view.** The page scrolls just far enough to show the first new card whole,
  and as many of the rest as fit, clear of any notice. If they all show already, nothing scrolls. The
  keyboard stays in the field, even if a long sketch takes the field out of sight.
- **Transposing** moves every card's chord by a semitone, and then plans the pedals as Plan does. It's
  saved, with no notice and no Undo. The buttons stay where they are, and keep the keyboard. To that end,
  the sketch's panel doesn't shrink with its cards until one is added or removed.
- **Every root moves by the same number of letters.** Of the numbers that need no double flat or sharp,
  transposing takes the one that leaves the fewest flats and sharps on the cards' roots. In a tie, the
  first root is spelled as under "Ask for a chord". If every number needs a double, the first root is
  spelled that way, the others move by as many letters, and any that would need a double is spelled that
  way too. So going back gives the same chords, though perhaps spelled another way.
- **A card that's pinned or set by hand can't be transposed.** One has to keep its pedals, and the other
  has no chord to move. Then nothing changes, a sketch that's playing plays on, and a notice gives the
  first such card's number and name, and says why.
- **Transposing ends the Undo of every earlier Remove or Clear,** in every tab, and takes its notice away.
  A transposition that's refused ends none. A plan can still be undone.
- Planning, pinning, typing and transposing don't move the harp's pedals. Like any change to the cards,
  they stop a sketch that's playing, and the feet then finish the change that they had begun.
- **The chart** has a line for each card as it stands. The first sets all seven pedals, and the rest
  give each foot's changes. Then come the letters to muffle, and the notes that the card lacks.
- **A card that's picked up** is lighter, with a dashed outline. A click on its handle picks it up, and a
  click on another card moves it there. A click or tap anywhere else puts it back unmoved, and also does
  what it always does. That includes the empty room round the cards. Scrolling leaves it picked up.
- **A field that's clicked has the keyboard,** so typing there moves no pedal until a chord is chosen in
  the chord field.
- Undo notices show over the harp, clear of the cards. On a narrow screen they're at the top.

## The rules

### Proved

These hold for every chord, every starting position of the pedals and every sketch.

**Pedals and chords**

- A pedal shifts every string of its letter by the same whole number of semitones, and no other string.
- A change counts one move for each pedal that has to go to another notch.
- Asking for a chord always finds a setting. If any setting fits, with every string in the chord, the
  chosen one does, and none that fits takes fewer moves. Ties go to the setting that lacks fewer of the
  chord's notes, and then to the one that passes fewer notches.
- The strings to muffle are exactly those outside the chord. The search leaves a letter to be muffled
  only if no setting could bring it in, and doesn't move that pedal.
- A chord is marked "needs muffling" just when no setting fits it.
- The notes that a setting is said to lack are exactly those of the chord that no string sounds.
- A chord's list of settings has exactly those that fit. If none fits, it has those that muffle only
  what they must, and don't move a muffled pedal. The best comes first.
- A fuller setting is offered just when one in that list lacks fewer notes. Of those that lack the
  fewest, it's the one with the fewest moves.
- Three pedals are on the left, and four on the right. The footwork keeps each foot to its own side,
  wastes no move, and ends at the chosen setting.
- Whenever the feet are at rest, the pedals are at the tuning that the page names, and the marked
  strings are exactly those outside its chord.
- Pedals that were set by hand get a chord's name only if they sound exactly its notes. They always
  get one if a chord on the buttons has just those notes.
- A typed name that's accepted, or that the chord field offers chords for, has the root that it begins
  with: its letter, and any flat or sharp straight after that.
- A string is only ever plucked at its pedal's pitch, or bent to its pedal's new pitch. A marked string
  is never plucked while "Muffle them" is on.

**The sketch**

- No two cards share an id. Keeping, moving or removing a card loses no other, and a card that's moved
  lands where it was dropped.
- Undoing a removal never loses or reorders the cards that are there. The removed cards come back to
  their places, whichever removal is undone first, and newer cards stay at the end.
- Each transposition raises a count that no other change touches, and an Undo from another count changes
  nothing. So the removed cards come back only if the sketch hasn't been transposed since. Saving the
  count, noting it at a removal, and taking the notice away, are only tested.
- Less is proved if the cards were reordered, or the storage was wiped, before that Undo. Then some card
  has each removed one's chord and pedals, but it may not be in its old place.
- If a saved sketch can be read at all, every card keeps its place, its pedals and its pin. A damaged
  card may lose its chord, but one that Plan or Transpose made is never taken for damaged.

**Plans, transposing and the chart**

- A plan keeps the rules for Plan under "Plans, pins and the chart", and no plan that keeps them takes
  fewer moves. Ties go to fewer notches, and then to more naturals. The sketch's total counts those moves.
- Plan has nothing to change just when the sketch is already such a plan.
- Neither a plan nor its Undo loses or reorders a card, or changes its chord or its pin. Nor does either
  change the pedals of a card that's pinned or set by hand.
- Undoing a plan gives each other card its earlier pedals. It leaves alone a card that's new since the
  plan, or that's now in another key.
- Transposing moves every card's root by a semitone, the way that was asked, and Plan then has nothing
  to change. If any card is pinned or set by hand, nothing changes, and the notice is about the first
  such card.
- Transposing never loses or reorders a card, or changes its kind of chord or its pin.
- If some number of letters needs no double flat or sharp, a transposed progression's roots all move by
  one number, and no such number would leave fewer flats and sharps. Ties, and the spelling when every
  number needs a double, are only tested.
- The chords that are read from a typed line go at the end, in order and unpinned, with the best plan
  that leaves the earlier cards as they are.
- Wherever the pedals begin, following the chart's changes gives exactly each card's pedals. Each foot
  keeps to its own side, and after the first line, no push is needless. Writing those changes as text is
  only tested.

### Where the proofs stop

- Of a typed name, they cover only the root. Which names are accepted, and as what kind of chord, is only
  tested.
- They take each chord's notes as given, and assume that working them out doesn't panic. A test
  covers that for all 28 kinds on all 21 roots.
- They say what the answer is if one comes, and not how long it takes. Only the search for one chord is
  proved not to panic. That a plan always exists is tested, for every kind on all 12 roots and every way
  its muffled pedals can stand.
- The rules about cards cover one change to one sketch. They don't cover saving it, sharing it between
  tabs, or the page's remembering the cards' order for Undo.
- None says what a view draws, what a control asks for, or what the speaker does with a request.
- The rule about plucking and bending is about what the speaker is asked to do. A silent harp would
  keep it, and it relies on Stet's experimental model of a page.

### Only tested

- **The sound.** site/test/sound.mjs plays the built page in Chromium, renders its Web Audio graph
  offline, and measures the samples. A string sounds at its pedal's pitch, bends while it rings, and
  stops when it's damped. A faster sweep is louder, and a wild one doesn't clip. The audio clock and
  the browser's holding back of sound are stand-ins there, and nobody has judged it by ear.
- **That the page shows what the rules worked out.** Through random and interrupted use, tests read
  the chord's notes, the pedals, the diagram and the marks off the page, and expect them to agree.
- **That the feet follow the steps shown, and do come to rest.** The second is a `tested claim`, which
  is checked after each event in the page tests.
- **A real browser's ways.** site/test/browser.mjs tries a crash, a first tap with real audio, and
  the keys with Shift and in other alphabets.
- **The chart's text.** A test follows the text of generated charts as a harpist would.
- **How a typed line is split.** Tests compare that with a plain model of the rule, and read back
  generated chords in every spelling, with each kind of separator.
- **That typed cards come into view.** Tests measure them in Chromium, after short and long lines, in
  windows of five sizes. A phone's on-screen keyboard hasn't been tried.
- **How transposed roots are spelled.** Tests compare every one, two and three of the 21 roots, and longer
  generated lists, up and down, with a plain model of the whole rule.
- **That the Transpose buttons stay where they are.** Tests measure them in Chromium as the total loses
  a digit, as the cards change in height at the foot of the page, and when a scroll bar comes.
- **A card that's picked up.** Tests give two tabs the same clicks and taps, with a card held in only one,
  and expect the same screen and the keyboard in the same place. site/test/browser.mjs checks its look.
- **That a clicked field has the keyboard.** Tests click and tap both fields, with the keyboard on each
  sort of control.
- **That the pedals stay put during a drag.** Tests measure them in Chromium, with a mouse and with
  emulated fingers, in windows from 320 to 1280 wide.
- **Planning's speed.** site/test/planning.mjs types, plans and transposes 200 chords in Chromium, and
  allows a second for each, in the best of three tries.
- Saving the sketch, opening a damaged one, and sharing it between tabs. Noting its order for Undo,
  and stopping it when it's edited.
- The strings' absolute pitches, the suffixes of typed names, and which strings a pointer touches.

## Where the brief was silent

- **A fit may leave a note out.** A setting fits if every string belongs, so the nearest one can lack
  a note of the chord, even its root. Asking for one chord still takes it. The page says so, and
  offers a fuller setting if there is one.
- Only the pointer reaches single strings.
- Pedals that are set by hand are named with one root for each pitch, so seven flats are B major scale.
- Clear doesn't ask first. Like every Undo, its own lasts for ten seconds, and not through a reload.
- In a typed name, a capital M means major, unless it begins a word such as "Minor".
- A key that types a Latin letter, a digit, `,` or `.` goes by what it types, and any other key by its
  place on an American keyboard. So Shift changes no playing key on an American keyboard, but see
  "Limits". While a tooltip shows, `Esc` only hides that.
- A move takes one pedal to another notch, so flat to sharp is one move. Ties go as above.
- Marked strings are silent, unless you switch that off. Moving a pedal by hand lifts the marks.
- The pedals reach all 47 strings, though on many real harps they miss the lowest two and the highest.
- At any width from 320, the pedals stay where they are on the screen while one is dragged. To that end,
  their panel keeps its height under a pointer, and then doesn't shrink until the next chord.
- A ringing string bends when its pedal moves. Footwork that's interrupted is finished at once,
  except that a new chord starts from wherever the feet have got to.
- A card in the sketch keeps its exact pedals, and never searches again unasked. The sketch is saved
  in the browser, and starts with a sample. Any change to its cards stops it from playing.
- The sketch is in the storage area `:unsent`, which outlasts a crash. One that an earlier release
  left in `:local` is used until the first change, and is never written. If two tabs save within a
  few milliseconds of each other, one change may be lost.
- A damaged sketch is mended as it's opened. Bad ids are replaced, and a card loses its chord if it
  would muffle a string that a pedal could bring in. A sketch that can't be read at all gives way to
  the earlier release's or the sample, and the page says so. At the next save, its text is set aside
  under the key "sketch.unread".

## Limits

- Remove and Clear slow down with the number of cards that have been removed since the last reload. They
  take about 0.3 seconds after 1,000, and 9 seconds after 3,000.
- With Shift held, the two glissando keys of Dvorak and the comma of AZERTY move a pedal, and play nothing.

## The code

In site/src, rules/ has the music and most of the claims, with no vars or views. sound/ makes the
sound, state/ has what changes, and views/ draws it.

The page uses Stet's look, icons, tabs, combobox, dialog, toasts, tooltips, shortcuts,
extra/sortable and extra/code_view. The chart is code_view's `Lines` in extra/viewer_parts' frame, since
the button of code_view's `Code` can't be named "Copy chart". Of the shortcuts, it leaves out
the command palette and lists only three keys in the help sheet, since the pedals' and the cards' keys
are printed on the pedals and the cards.
