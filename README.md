# Seven Pedal Harp

This is a 47-string concert harp in a web page, for someone who wants to write for one. Ask it for a
chord, and it finds the pedals that make a whole glissando that chord, and shows each foot what to do.
Give it a progression, and it plans the pedals and writes the harpist's chart. It synthesizes its own
sound, and needs no server.

## Start it

You need Stet, and Node 22.15 or later. Run `stet run --watch`, and open the address that it prints.

## From a chord to a chart

1. Type `G` in the field beside "Ask for a chord", and press Enter. The pedals go to
   D♮ C♭ B♮ E♮ F♮ G♮ A♮, and the page says:

   > No setting fits, so muffle the E, F and A strings. It takes 1 pedal move.

   A setting of the pedals *fits* if every string belongs to the chord. Drag across the strings, and
   you'll hear only G major, since the marked ones are muffled.

2. "Your sketch" is a progression, with a card for each chord. Press Clear to remove the sample. Type
   `Em7 A7 Dmaj7 Bm7` in the sketch's field, and press Enter. The sketch has 6 moves, and Play plays it.

3. Press Chart to see what each foot has to do. Copy puts that on the clipboard.

       1. Em7: set D♮ C♭ B♮ | E♮ F♭ G♮ A♮; muffle A
       2. A7: left D♭ C♯; muffle B
       3. Dmaj7: left D♮; right F♯ G♭; muffle E B
       4. Bm7: left C♭; muffle E

4. Close the chart, and press Transpose down, the first arrow beside Plan. This key takes 9 moves, but
   has nothing to muffle.

       1. E♭m7: set D♯ C♯ B♭ | E♭ F♯ G♭ A♯
       2. A♭7: left C♮ B♯; right A♭
       3. D♭maj7: left D♭; right E♯ F♮ G♯
       4. B♭m7: left C♯ B♭

| To | Do this |
|-|-|
| Sweep | Drag across the strings. Faster is louder. `.` and `,` play a glissando up or down. |
| Damp | Drag with Shift or the right button, or choose Palm. `Esc` damps everything. |
| Work the pedals | Click or drag one. Or press `Q` to `U` for flat, `A` to `J` for natural and `Z` to `M` for sharp, in the pedals' order, D C B E F G A. |
| Ask without typing | Pick a root, and then a chord. |
| Keep the harp's tuning | Press Keep in sketch, and drag the new card to its place. |
| Bring a card back | Click it. The first nine also have the keys `1` to `9`. |
| Plan the pedals again | Press Plan. Pin a card first if it has to keep its pedals. |

## The chords that it knows

It knows 28 kinds, shown here on C. The root can be any letter, natural, flat or sharp.

| | Kinds |
|-|-|
| Triads | C major, Cm, Cdim, Caug, Csus2, Csus4 |
| Sixths | C6, Cm6, C6/9 |
| Sevenths | C7, Cmaj7, Cm7, Cm7♭5, Cdim7, CmMaj7, C7sus4, C7♯5 |
| Ninths and beyond | Cadd9, C9, Cmaj9, Cm9, C7♭9, Cm11, C13 |
| Scales | C major scale, C harmonic minor, C melodic minor, C whole tone |

Type `b` for ♭ and `#` for ♯. Common short forms such as `C-7`, `C+` and `Cø` work too, and
site/src/rules/chords.stet lists them all. A chord with a bass note, such as `C/E`, isn't known.

## The rules

A rule that's marked **Proved** holds for every chord, every starting position of the pedals and every
sketch. The others are at most tested. [How it's checked](#how-its-checked) says where the proofs stop.

### The strings and the pedals

- **Proved:** A pedal shifts every string of its letter by the same whole number of semitones, and no
  other string. That's so for all 47, though a real harp's pedals often miss the lowest two and the highest.
- **Proved:** A string is only plucked at its pedal's pitch, or bent to its pedal's new pitch. One that's
  marked for muffling is never plucked while "Muffle them" is on.
- A ringing string bends when its pedal moves. Only the pointer reaches single strings.
- "Muffle them" comes on again with each chord, card or replay. Moving a pedal by hand lifts the marks.
- **Proved:** Pedals that were set by hand get a chord's name only if they sound exactly its notes, and
  always get one if a chord on the buttons has just those notes.
- That name's root is spelled as on the buttons, so seven flats are B major scale.
- At any width from 320, the pedals stay put on the screen while one is dragged. To that end, their panel
  keeps its height under a pointer, and then doesn't shrink until the next chord.

### Asking for a chord

- **Proved:** A change counts one *move* for each pedal that goes to another notch, even from flat to sharp.
- **Proved:** Asking always finds a setting. If any fits, the chosen one does, and none that fits takes
  fewer moves. Ties go to the one that lacks fewer of the chord's notes, and then to the one that passes
  fewer notches.
- **Proved:** The strings to muffle are exactly those outside the chord. A letter is left to be muffled
  only if no setting could bring it in, and its pedal isn't moved. A chord's button is marked "needs
  muffling" just when no setting fits.
- **Proved:** A chord's list of settings has exactly those that fit, with the best first. If none fits, it
  has those that muffle only what they must, and move no muffled pedal.
- **Proved:** The notes that a setting is said to lack are exactly those of the chord that no string
  sounds. A fuller setting is offered just when one in the list lacks fewer notes, and of those that lack
  the fewest, it takes the fewest moves.
- The nearest setting that fits may lack a note, even the root. Asking still takes it, and the page says so.
- **Proved:** Three pedals are on the left, and four on the right. The footwork keeps each foot to its own
  side, wastes no move, and ends at the chosen setting. Whenever the feet are at rest, the pedals and the
  marks are those of the tuning that the page names.
- Footwork that's interrupted is finished at once, except that a new chord starts from wherever the feet
  have got to.

### Typing

- **Proved:** A name that's accepted, or that the chord field offers chords for, has the root that it
  begins with: its letter, and any flat or sharp straight after that.
- If a space, a parenthesis or a natural sign parts that flat or sharp from the letter, as in `G(b9)` or
  `D bm`, the name isn't known. Anywhere else those are passed over, so `G7(b9)` is G7♭9, and `C(9)` is C9.
- A capital M means major, unless it begins a word such as "Minor".
- A typed root keeps its spelling. Asking for `C#m7` selects the root D♭, but presses none of its buttons.
- A line in the sketch's field is split at commas, bar lines, spaces before a capital A to G, and lone
  dashes. Each name has to be a bare root, or one that the chord field knows, in full. If one isn't,
  nothing is added, and the page quotes it.
- A dash is `-`, `–` or `—`. It's alone if each side of it is a space, a comma, a bar line or an end of
  the line, and otherwise it's part of a name. So `C - F - G` is three major chords, `C-` is Cm, and
  `C-F-G` is refused. In the chord field, `C -` is Cm.
- **Proved:** The chords that are read from a line go at the end, in order and unpinned, with the best
  plan that leaves the earlier cards as they are.
- The page then scrolls just far enough to show the first new card whole, and as many of the rest as fit,
  clear of any notice. If they all show already, nothing scrolls. The keyboard stays in the field, even
  if that goes out of sight.

### The keyboard

- A field that's clicked has the keyboard, so typing there moves no pedal until a chord is chosen in the
  chord field.
- A key that types a Latin letter, a digit, `,` or `.` goes by what it types, and any other key by its
  place on an American keyboard. So on that keyboard Shift changes no playing key, but see [Limits](#limits).
- While a tooltip shows, `Esc` only hides that.

### The cards

- A card keeps its exact pedals, and never searches again unasked.
- **Proved:** No two cards share an id. Keeping, moving or removing a card loses no other, and one that's
  moved lands where it was dropped.
- A click on a card's handle picks it up, and it's then lighter, with a dashed outline. A click on another
  card moves it there. A click or tap anywhere else, even between the cards, puts it back unmoved, and
  also does what it always does. Scrolling leaves it picked up.
- Any change to the cards stops a sketch that's playing, but a line, a plan or a transposition that
  changes nothing lets it play on. Planning, pinning, typing and transposing move none of the harp's
  pedals, beyond finishing the footwork that they interrupt.

### Plan and the chart

- **Proved:** A planned card muffles only the letters that it must, and leaves those pedals where the card
  before had them. It sounds as many of its chord's notes as any setting can, and never B♯ with C♭, or E♯
  with F♭. The first card's pedals are free, muffled or not.
- **Proved:** Of such plans, Plan takes the fewest moves, then the fewest notches passed, and then the
  most naturals. It has nothing to change just when the sketch is already such a plan. The sketch's total
  counts those moves.
- **Proved:** Neither a plan nor its Undo loses or reorders a card, or changes its chord or its pin. Nor
  does either change the pedals of a card that's pinned or set by hand.
- The chart has a line for each card as it stands. The first sets all seven pedals, and the rest give each
  foot's changes. Then come the letters to muffle, and the notes that the card lacks.
- **Proved:** Wherever the pedals begin, following the chart's changes gives exactly each card's pedals.
  Each foot keeps to its own side, and after the first line, no push is needless. Writing those changes
  as text is only tested.

### Transposing

- **Proved:** Transposing moves every card's root by a semitone, the way that was asked, and Plan then has
  nothing to change. It never loses or reorders a card, or changes its kind of chord or its pin.
- **Proved:** If any card is pinned or set by hand, nothing changes, and the first such card is the one
  that's reported.
- A notice then gives that card's number and name. It says that a pinned card has to keep its pedals, or
  that one that was set by hand has no chord to move. Otherwise there's no notice, and no Undo.
- **Proved:** If some number of letters needs no double flat or sharp, every root moves by one number, and
  no such number would leave fewer flats and sharps on the roots.
- In a tie, the first root is spelled as on the buttons. If every number needs a double, the first root is
  spelled that way, the others move by as many letters, and any that would need a double is spelled that
  way too. So going back gives the same chords, though perhaps spelled another way.
- The buttons stay where they are, and keep the keyboard. To that end, the sketch's panel doesn't shrink
  with its cards until one is added or removed.

### Undo

- Remove, Clear and Plan don't ask first. Each of their changes has a notice with an Undo, which lasts for
  ten seconds, and not through a reload. Notices show over the harp, or at the top of a narrow screen, and
  so keep clear of the cards.
- **Proved:** Undoing a removal never loses or reorders the cards that are there. The removed cards come
  back to their places, whichever removal is undone first, and newer cards stay at the end. Less is proved
  if the cards were reordered, or the storage was wiped, before that Undo. Then some card has each removed
  one's chord and pedals, but it may not be in its old place.
- **Proved:** Transposing ends the Undo of every earlier Remove or Clear, unless it's refused. It raises a
  count that no other change touches, and an Undo from another count changes nothing. That the count is
  saved, that the page notes it at each removal, and that the notices go in every tab, are only tested.
- **Proved:** Undoing a plan gives its earlier pedals to each card that's still there and isn't now pinned,
  even if a later plan has changed them. It leaves alone a card that's new since, or that's now in another
  key. One that has come back to its key gets them, however it's now spelled.
- Transposing doesn't end a plan's Undo.

### Saving

- The sketch starts as a sample. Every change to it is saved in the browser, pins included, and shared
  between tabs. A sketch from before there were pins opens unpinned.
- It's in the storage area `:unsent`, which outlasts a crash. One that an earlier release left in `:local`
  is used until the first change, and is never written.
- A damaged sketch is mended as it's opened. Bad ids are replaced, and a card loses its chord if it would
  muffle a string that a pedal could bring in.
- **Proved:** If a saved sketch can be read at all, every card keeps its place, its pedals and its pin. No
  card that Plan or Transpose made is taken for damaged.
- A sketch that can't be read gives way to the earlier release's or the sample, and the page says so. At
  the next save, its text is set aside under the key "sketch.unread".

## Limits

- Remove and Clear slow down with the number of cards removed since the last reload. They take about
  0.3 seconds after 1,000, and 9 seconds after 3,000.
- With Shift held, the glissando keys of Dvorak and the comma of AZERTY move a pedal, and play nothing.
- If two tabs save within a few milliseconds of each other, one change may be lost.
- Stet's pages are experimental, and this one has been tried only in Chromium. Touch screens were
  emulated, and a phone's on-screen keyboard hasn't been tried.

## How it's checked

    stet prove            # proves the claims
    stet test --scripts   # runs the tests, and needs Chromium

The proofs are about what the rules work out. They stop in these places:

- None says what a view draws, what a control asks for, or what the speaker does with a request. So a
  silent harp would keep the rule about plucking, which also relies on Stet's experimental model of a page.
- Those about cards cover one change to one sketch. They don't cover saving it, sharing it between tabs, or
  the page's keeping of the history for Undo.
- Of a typed name, they cover only the root.
- They take each chord's notes as given, and assume that working them out doesn't panic.
- They say what the answer is if one comes, and not how long it takes. Only the search for one chord is
  proved not to panic.

So these things are only tested:

- **The music.** Tests check the strings' absolute pitches, the notes of all 28 kinds on all 21 roots, and
  that a plan always exists. They compare the splitting of lines and the spelling of transposed roots with
  plain models, read back chords in every spelling, and follow the text of generated charts as a harpist would.
- **The page.** Through random and interrupted use, tests read the chord's notes, the pedals, the diagram
  and the marks off the page, and expect them to agree, and the feet to follow their steps and come to
  rest. Others cover saving, two tabs, the keyboard, a held card, and which strings a pointer touches.
- **The layout.** Tests measure the pedals, the Transpose buttons and typed cards in Chromium, in windows
  of many sizes.
- **The sound.** site/test/sound.mjs renders the built page's audio offline, and measures it. A string
  sounds at its pedal's pitch, bends, and stops when it's damped. A faster sweep is louder, and a wild one
  doesn't clip. The audio clock and the browser's holding back of sound are stand-ins there, and nobody
  has judged it by ear.
- **A real browser's ways.** site/test/browser.mjs tries a crash, a first tap with real audio, a scroll
  bar, a held card's look, and the keys with Shift and in other alphabets.
- **Speed.** site/test/planning.mjs types, plans and transposes 200 chords, and allows a second for each,
  in the best of three tries.

## The code

In site/src, rules/ has the music and most of the claims, with no vars or views. There, sketch.stet has
the cards, and sketch/ has a part for each of their other jobs. sound/ makes the sound, state/ has what
changes, and views/ draws it. The page tests share playing.tests, and the rules' tests share
rules/helpers.tests. `stet release` writes the site to site/dist.

The page uses Stet's look, icons, tabs, combobox, dialog, toasts, tooltips, shortcuts, extra/sortable and
extra/code_view. The chart is code_view's `Lines` in extra/viewer_parts' frame, since the button of
code_view's `Code` can't be named "Copy chart". Of the shortcuts, it leaves out the command palette and
lists only three keys in the help sheet, since the other keys are printed on the pedals and the cards.
