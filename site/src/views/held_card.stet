// Lets go of a card that's been picked up, if the next press is outside the cards.
import browser

// Sortable gives its list the class `choosing` while a card that was picked up by a click or a key
// is waiting to be given a place. A card that's being dragged doesn't count.
fn is_a_card_held() -> Bool { document.query_selector(".cards.choosing") is not none }

// Left to itself, Sortable would take the keyboard back from whatever is clicked while a card is
// held, and would miss a tap on a pedal. It has no call that cancels, so the list takes `count` as
// its key, and starts over before it hears of the click.
pub helper cancellations() {
  pub var count = 0

  fn count_if_outside(pressed: EventTarget?) {
    is_on_a_card = pressed?.as<Element>()?.closest(".cards li") is not none
    if not is_on_a_card and is_a_card_held() { @count += 1 }
  }

  task watch {
    // A finger that scrolls to a card's new place sends neither of these.
    document.body.on_mousedown(press => count_if_outside(press.target))
    document.body.on_pointerup(press => count_if_outside(press.target))
    await sleep(forever)
  }
}
