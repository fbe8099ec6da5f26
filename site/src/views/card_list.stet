// The tunings that have been kept, as a row of cards that can be put in order.
import icons { Icon }
import extra/sortable { Sortable }
import ./diagram { Diagram }
import ./held_card
import ../rules/sketch { Card }
import ../state/keys
import ../state/player
import ../state/sketchbook

pub view CardList(cards: [Card]) {
  live cancellations = held_card.cancellations()

  <Sortable
    key={@cancellations.count}
    class="cards"
    items={cards}
    id={card => card.id}
    name={card => card.tuning.label()}
    label="Kept tunings"
    flow={:across}
    on.move={sketchbook.reorder(value)}
  >
    view row(card) { <KeptCard card={card}/> }
  </Sortable>
}

view KeptCard(card: Card) {
  live name = card.tuning.label()
  live is_current = if player.playing is some(id) {
    id == card.id
  } else {
    player.target == card.tuning
  }

  place = sketchbook.current.cards.find_where(other => other.id == card.id) else return
  muffled = card.tuning.to_muffle().map(letter => letter.label)
  missing = card.tuning.left_out().map(tone => tone.label)

  <button class="plain kept" aria-pressed={@is_current} on.click={sketchbook.recall(place)}>
    <span class="name">{@name}</span>
    <Diagram setting={card.tuning.setting}/>
    <small class="moves">
      {sketchbook.current.moves_into(place)?.with_noun("move", "moves") else "start"}
      if not muffled.is_empty() { <span class="muffle">" ✕ {muffled.join(" ")}"</span> }
    </small>
    if not missing.is_empty() { <small class="lacks">"lacks {missing.join(" ")}"</small> }
  </button>
  if place < keys.numbered_cards { <kbd>"{place + 1}"</kbd> }
  <button
    class="plain pin"
    aria-label="Pin {@name}"
    aria-pressed={card.is_pinned}
    data-tip="Plan leaves a pinned card's pedals alone."
    on.click={sketchbook.set_pin(card.id, not card.is_pinned)}
  >
    <Icon name={icons.pin}/>
  </button>
  <button
    class="plain remove"
    aria-label="Remove {@name}"
    on.click={sketchbook.remove([card], "{@name} removed")}
  >
    <Icon name={icons.trash_2}/>
  </button>
}
