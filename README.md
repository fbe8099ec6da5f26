# Seven Pedal Harp

A 47-string concert harp in a web page, which synthesizes its own sound. Ask it for a chord, and it
finds the pedals that make a whole glissando that chord, and shows each foot what to do.

It's written in Stet, whose pages are experimental. It has been tried only in Chromium.

    stet run --watch    # serves the page, and prints its address
    stet test           # needs Node 22.15 or later, and Chromium
    stet prove
    stet release        # writes the site to site/dist

## How to play

| To | Do this |
|-|-|
| Sweep | Drag across the strings. Faster is louder. `.` and `,` play a glissando up or down |
| Damp | Drag with Shift or the right button, or choose Palm. `Esc` damps everything |
| Work the pedals | `Q` to `U` are flat, `A` to `J` natural and `Z` to `M` sharp, in the pedals' order, D C B E F G A. Or click or drag a pedal |
| Ask for a chord | Pick a root and then a chord, or type a name such as `F#m7b5` |
| Build a progression | Keep tunings in the sketch, drag them into order, and press Play. `1` to `9` bring one back |

## The rules

These are **proved**, for every set of notes and every starting position of the pedals.

- A pedal shifts every string of its letter by the same whole number of semitones, and no other string.
- The search always has an answer. If any setting puts every string in the chord, the chosen one
  does, and no such setting takes fewer pedal moves.
- The strings to muffle are exactly those outside the chord. The search leaves a letter to be muffled
  only if no setting could bring it in, and doesn't move that pedal.
- The quick check behind "needs muffling" agrees with the search.
- Three pedals are on the left, and four on the right. The footwork keeps each foot to its own side,
  wastes no move, and ends at the chosen setting.

The rest is **only tested**. That includes each chord's notes, the strings' absolute pitches, the
count of moves that the proofs go by, ties, typed names, which strings a pointer touches, the sketch,
and that the page shows and plays what the rules worked out. Tests check the synthesized samples, and
the pitches that the page asks for. What comes out of Web Audio has no test. Its pitch and level were
measured by hand, as was the prompt to tap on a touch screen, but nobody has judged it by ear.

## Where the brief was silent

- **A fit may leave a note out.** A setting fits if every string belongs, so the nearest one can lack
  a note of the chord, even its root. The page says so, and offers a fuller setting if there is one.
- A move takes one pedal to another notch, so flat to sharp is one move. Ties go to the setting that
  sounds more of the chord, and then to the one that passes fewer notches.
- Marked strings are silent, unless you switch that off. Moving a pedal by hand lifts the marks.
- The pedals reach all 47 strings, though on many real harps they miss the lowest two and the highest.
- A ringing string bends when its pedal moves. Footwork that's interrupted is finished at once,
  except that a new chord starts from wherever the feet have got to.
- A card in the sketch keeps its exact pedals, and doesn't search again. The sketch is saved in the
  browser, and starts with a sample.

## The code

In site/src, rules/ has the music and the claims, with no vars or views. sound/ makes the sound,
state/ has what changes, and views/ draws it.

The page uses Stet's look, icons, tabs, combobox, dialog, toasts, tooltips, shortcuts and
extra/sortable. Of the shortcuts, it leaves out the command palette and lists only three keys in the
help sheet, since the pedals' and the cards' keys are printed on the pedals and the cards.
