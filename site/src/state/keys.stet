// The keyboard's shortcuts.
import widgets/shortcuts { Command, Keys }
import ./player { Direction }
import ./sketchbook
import ../rules/pedals { Notch, Note, pedal_order }

type Action = pedal(Note) | sweep(Direction) | damp_all | recall(Int)

pub const numbered_cards = 9

// The three rows of letters are the three notches, and their first seven columns are the pedals.
table key_row(notch: Notch) -> Str {
  :flat    => "qwertyu"
  :natural => "asdfghj"
  :sharp   => "zxcvbnm"
}

pub fn key_for(note: Note) -> Keys {
  place = pedal_order.find(note.letter) else panic("every letter has a pedal")
  key_row(note.notch)[place..place + 1]
}

const pedal_commands: List<Command<Action>> = pedal_order
  .flat_map(letter => Notch.all.map(notch => Note { letter, notch }))
  .map(note => Command { id: Action.pedal(note), label: note.signed_label(), keys: key_for(note) })

pub const hand_commands: List<Command<Action>> = [
  Command { id: :sweep(:down), label: "Sweep down", keys: "," },
  Command { id: :sweep(:up), label: "Sweep up", keys: "." },
  Command { id: :damp_all, label: "Damp all", keys: "escape" },
]

const card_commands: List<Command<Action>> = List.filled_by(numbered_cards, place => {
  Command { id: Action.recall(place), label: "Card {place + 1}", keys: "{place + 1}" }
})

var listener = shortcuts.Listener()

pub fn press(event: KeyEvent) {
  chosen = @listener.press(event, pedal_commands + hand_commands + card_commands) else return
  if event.repeat { return }
  match chosen {
    :pedal(note) => player.move_pedal(note)
    :sweep(direction) => player.perform(:glissando(direction))
    :damp_all => player.damp_all()
    :recall(place) => sketchbook.recall(place)
  }
}
