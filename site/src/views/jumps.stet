// Sends the reader to another part of the page. How far from the window's top it stops is in
// style.css, under "Scrolling".
import browser

// A place that doesn't go to the top is scrolled only as far as it takes to show it.
pub table Place | id: Literal   | takes_focus: Bool | goes_to_top: Bool {
  list          | "details"     | true              | true
  causes        | "restatement" | false             | false
  headline      | "headline"    | true              | false
}

pub fn jump_to(place: Place) {
  // The toolbar has to be measured, since it wraps to suit the window, the trail and the reasons.
  toolbar = document.element(".toolbar").get_bounding_client_rect().height
  document.element("#{place.id}").style.set_property("--below-toolbar", "{toolbar + 8.0}px")
  if place.takes_focus { Window.focus(place.id) }
  if place.goes_to_top { Window.scroll_to(place.id) } else { Window.scroll_into_view(place.id) }
}
