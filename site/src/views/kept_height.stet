// Keeps an element's room as its contents change, so that controls don't slide under a pointer.
import browser
import page

// The element has to take its height from `pixels`. That's 0 until a height is kept, and again
// whenever `is_needed` is false.
pub helper kept_height(selector: Str, is_needed: Bool) {
  pub var pixels = 0.0

  pub fn keep() {
    if page.rect(selector) is some(box) { @pixels = box.height }
  }

  // This leaves out whatever is below the foot of the window.
  pub fn keep_what_shows() {
    if page.rect(selector) is some(box) {
      @pixels = min(box.height, F64(window.inner_height) - box.y)
    }
  }

  task give_room_back {
    run while @pixels != 0.0 and not is_needed

    @pixels = 0.0
  }
}
