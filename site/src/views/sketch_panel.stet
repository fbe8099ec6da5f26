// The sketch's panel: its header, the field for typing chords, and the cards.
import ./card_list { CardList }
import ./kept_height { kept_height }
import ./progression_field { ProgressionField }
import ./sketch_header { SketchHeader }
import ./typed_cards
import ../rules/transposing { Direction }
import ../state/sketchbook

pub view SketchPanel() {
  live cards = sketchbook.current.cards

  // Cards are shorter in some keys. If the foot of the page rose, the buttons would slide down the
  // window, so the panel keeps the room that it has there until a card is added or removed.
  var size_when_transposed: Size? = none
  live height = kept_height("#sketch", @size_when_transposed == @cards.size)

  fn transpose(direction: Direction) {
    @size_when_transposed = @cards.size
    @height.keep_what_shows()
    sketchbook.transpose(direction)
  }

  <section
    class="panel"
    id="sketch"
    tabindex="-1"
    aria-label="Your sketch"
    style.min-height="{@height.pixels}px"
  >
    <SketchHeader on.transpose={transpose(value)}/>
    <ProgressionField on.add={typed_cards.show_last_cards(value)}/>
    if sketchbook.is_unreadable {
      <div class="unreadable" role="alert">
        "Your saved sketch couldn't be read, so this one stands in for it."
      </div>
    }
    if @cards.is_empty() {
      <p class="muted">"Find a sound that you like, and keep it here to build a progression."</p>
    } else {
      <CardList cards={@cards}/>
    }
  </section>
}
