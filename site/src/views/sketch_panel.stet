// The tunings that have been kept, as a row of cards.
import browser
import icons { Icon }
import page
import extra/sortable { Sortable }
import ./chart_dialog { ChartDialog }
import ./diagram { Diagram }
import ./progression_field { ProgressionField }
import ../rules/sketch { Card }
import ../rules/transposing { Direction }
import ../state/keys
import ../state/player
import ../state/sketchbook

pub view SketchPanel() {
  live cards = sketchbook.current.cards

  // Cards are shorter in some keys. If the foot of the page rose, the buttons would slide down the
  // window, so the panel keeps the room that it has there until a card is added or removed.
  var least_height = 0.0

  fn transpose(direction: Direction) {
    if page.rect("#sketch") is some(panel) {
      @least_height = min(panel.height, F64(window.inner_height) - panel.y)
    }

    sketchbook.transpose(direction)
  }

  task give_room_back {
    restart on @cards.size

    @least_height = 0.0
  }

  <section
    class="panel"
    id="sketch"
    tabindex="-1"
    aria-label="Your sketch"
    style.min-height="{@least_height}px"
  >
    <header>
      <h2>"Your sketch"</h2>
      if not @cards.is_empty() {
        <span class="total muted">
          {sketchbook.current.total_moves().with_noun("move", "moves")}
        </span>
      }
      <div class="buttons">
        if not @cards.is_empty() { <PlanningButtons on.transpose={transpose(value)}/> }
        <button
          class="small ghost"
          disabled={@cards.is_empty()}
          on.click={sketchbook.remove(@cards, "Sketch cleared")}
        >
          "Clear"
        </button>
        <button
          class="small primary play"
          disabled={@cards.is_empty()}
          on.click={
            if player.playing is none { player.perform(:sketch(@cards)) } else { player.damp_all() }
          }
        >
          if player.playing is none {
            <Icon name={icons.play}/>"Play"
          } else {
            <Icon name={icons.square}/>"Stop"
          }
        </button>
      </div>
    </header>
    <ProgressionField on.add={show_last_cards(value)}/>
    if sketchbook.is_unreadable {
      <div class="unreadable" role="alert">
        "Your saved sketch couldn't be read, so this one stands in for it."
      </div>
    }
    if @cards.is_empty() {
      <p class="muted">"Find a sound that you like, and keep it here to build a progression."</p>
    } else {
      <CardList cards={@cards}/>
    }
  </section>
}

view CardList(cards: [Card]) {
  // Left to itself, Sortable would take the keyboard back from whatever is clicked while a card is
  // picked up, and would miss a tap on a pedal. So it's started over before it hears of the click.
  var times_put_back = 0

  fn put_back_if_outside(pressed: EventTarget?) {
    is_on_a_card = pressed?.as<Element>()?.closest(".cards li") is not none
    if not is_on_a_card and document.query_selector(".cards.choosing") is not none {
      @times_put_back += 1
    }
  }

  task watch_presses {
    // A finger that scrolls to a card's new place sends neither of these.
    document.body.on_mousedown(press => put_back_if_outside(press.target))
    document.body.on_pointerup(press => put_back_if_outside(press.target))
    await sleep(forever)
  }

  <Sortable
    key={@times_put_back}
    class="cards"
    items={cards}
    id={card => card.id}
    name={card => card.tuning.label()}
    label="Kept tunings"
    flow={:across}
    on.move={sketchbook.reorder(value)}
  >
    view row(card) { <KeptCard card={card}/> }
  </Sortable>
}

// Scrolls no further than it takes to show these cards. If they don't all fit, the first ones show.
action show_last_cards(count: Int) {
  restart if running

  await next_draw()
  first = document.query_selector(".cards li:nth-last-child({count})") else return
  last = document.query_selector(".cards li:last-child") else return
  last.scroll_into_view(block: :nearest)
  first.scroll_into_view(block: :nearest)

  // On a narrow screen, notices cover the top of the window.
  notices = page.rect(".toasts:has(.toast)") else return
  list = page.rect(".cards") else return
  covered = notices.y + notices.height - first.get_bounding_client_rect().top
  if notices.overlaps(list) and covered > 0.0 { window.scroll_by(top: -covered.ceil()) }
}

view PlanningButtons(on.transpose: Direction) {
  var shows_chart = false

  <button
    class="small"
    data-tip="Choose every card's pedals, for the fewest moves in all."
    on.click={sketchbook.plan()}
  >
    "Plan"
  </button>
  for direction in Direction.all {
    <button
      class="small icon"
      aria-label="Transpose {direction.name}"
      data-tip="Transpose {direction.name} a semitone"
      on.click={on.transpose(direction)}
    >
      <Icon name={if direction == :up { icons.arrow_up } else { icons.arrow_down }}/>
    </button>
  }
  <button class="small ghost" on.click={@shows_chart = true}>"Chart"</button>
  if @shows_chart { <ChartDialog on.close={@shows_chart = false}/> }
}

view KeptCard(card: Card) {
  live name = card.tuning.label()
  live is_current = if player.playing is some(id) {
    id == card.id
  } else {
    player.target == card.tuning
  }

  place = sketchbook.current.cards.find_where(other => other.id == card.id) else return
  muffled = card.tuning.to_muffle().map(letter => letter.label)
  missing = card.tuning.left_out().map(tone => tone.label)

  <button class="plain kept" aria-pressed={@is_current} on.click={sketchbook.recall(place)}>
    <span class="name">{@name}</span>
    <Diagram setting={card.tuning.setting}/>
    <small class="moves">
      {sketchbook.current.moves_into(place)?.with_noun("move", "moves") else "start"}
      if not muffled.is_empty() { <span class="muffle">" ✕ {muffled.join(" ")}"</span> }
    </small>
    if not missing.is_empty() { <small class="lacks">"lacks {missing.join(" ")}"</small> }
  </button>
  if place < keys.numbered_cards { <kbd>"{place + 1}"</kbd> }
  <button
    class="plain pin"
    aria-label="Pin {@name}"
    aria-pressed={card.is_pinned}
    data-tip="Plan leaves a pinned card's pedals alone."
    on.click={sketchbook.set_pin(card.id, not card.is_pinned)}
  >
    <Icon name={icons.pin}/>
  </button>
  <button
    class="plain remove"
    aria-label="Remove {@name}"
    on.click={sketchbook.remove([card], "{@name} removed")}
  >
    <Icon name={icons.trash_2}/>
  </button>
}
