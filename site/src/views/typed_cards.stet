// Brings the cards of a typed line into view.
import browser
import page

// Scrolls no further than it takes to show these cards. If they don't all fit, the first ones show.
pub action show_last_cards(count: Int) {
  restart if running

  await next_draw()
  first = document.query_selector(".cards li:nth-last-child({count})") else return
  last = document.query_selector(".cards li:last-child") else return
  last.scroll_into_view(block: :nearest)
  first.scroll_into_view(block: :nearest)

  // On a narrow screen, notices cover the top of the window.
  notices = page.rect(".toasts:has(.toast)") else return
  list = page.rect(".cards") else return
  covered = notices.y + notices.height - first.get_bounding_client_rect().top
  if notices.overlaps(list) and covered > 0.0 { window.scroll_by(top: -covered.ceil()) }
}
