// The keyboard's shortcuts.
import widgets/shortcuts { Command, Keys }
import ./player { SweepDirection }
import ./sketchbook
import ../rules/pedals { Notch, Note, pedal_order }

type Action = pedal(Note) | sweep(SweepDirection) | damp_all | recall(Int)

pub const numbered_cards = 9

// The three rows of letters are the three notches, and their first seven columns are the pedals.
table key_row(notch: Notch) -> Str {
  :flat    => "qwertyu"
  :natural => "asdfghj"
  :sharp   => "zxcvbnm"
}

pub fn key_for(note: Note) -> Keys {
  place = pedal_order.find(note.letter) else panic("every letter has a pedal")
  key_row(note.notch)[place..place + 1]
}

const pedal_commands: List<Command<Action>> = pedal_order
  .flat_map(letter => Notch.all.map(notch => Note { letter, notch }))
  .map(note => Command { id: Action.pedal(note), label: note.signed_label(), keys: key_for(note) })

pub const hand_commands: List<Command<Action>> = [
  Command { id: :sweep(:down), label: "Sweep down", keys: "," },
  Command { id: :sweep(:up), label: "Sweep up", keys: "." },
  Command { id: :damp_all, label: "Damp all", keys: "escape" },
]

const card_commands: List<Command<Action>> = List.filled_by(numbered_cards, place => {
  Command { id: Action.recall(place), label: "Card {place + 1}", keys: "{place + 1}" }
})

var listener = shortcuts.Listener()

pub fn press(event: KeyEvent) {
  commands = pedal_commands + hand_commands + card_commands
  chosen = @listener.press(as_plain_key(event), commands) else return
  if event.repeat { return }
  match chosen {
    :pedal(note) => player.move_pedal(note)
    :sweep(direction) => player.perform(:glissando(direction))
    :damp_all => player.damp_all()
    :recall(place) => sketchbook.recall(place)
  }
}

// Shift is the palm, so it mustn't change what a key does. Nor must a keyboard's alphabet, so a key
// that types anything unexpected goes by its place on an American keyboard.
fn as_plain_key(event: KeyEvent) -> KeyEvent {
  typed = event.key.lower_ascii()
  is_plain = typed.size == 1 and typed[0] is 'a'..='z' | '0'..='9' | ',' | '.'
  key = if is_plain { typed } else { key_at(event.code) else return event }
  KeyEvent { ..event, key, shift: false }
}

fn key_at(place: Str) -> Text? {
  match place {
    "Comma" => ","
    "Period" => "."
    else => (place.strip_prefix("Key") else try place.strip_prefix("Digit")).lower_ascii()
  }
}
