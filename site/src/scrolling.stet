// Where the page is scrolled to after going to a lake, or to the workshop.
import browser

// For these screens, style.css puts the lake above the buttons that lead to the others.
const tall_screen = "(max-aspect-ratio: 11 / 10), (max-width: 38rem)"

pub action settle() {
  restart if running

  top = window.scroll_y
  await next_draw()
  if Window.matches_media(tall_screen) {
    for id in ["stage", "heading"] { Window.scroll_into_view(id) }
  } else if document.active_element?.matches(".primary") == true {
    // The main button of a lake that's won has taken the focus, and the browser has scrolled to it.
    window.scroll_to(0, top)
  }
}
