// Where the page lands when a control sends the reader to another part of it.
import test_tabs { BrowserTab, css, open_blank_tab, wait }

with test_tabs

fn open_at(address: Str, width: Int, height: Int) -> BrowserTab {
  tab = open_blank_tab()
  tab.add_touch_screen()
  tab.resize(width, height)
  tab.visit(address)
  tab
}

// Returns how far something is below the toolbar, in pixels.
fn clearance(tab: BrowserTab, selector: Str) -> F64 {
  toolbar = tab.bounding_box(css(".toolbar"))
  tab.bounding_box(css(selector)).y - (toolbar.y + toolbar.height)
}

test "on a phone or a tablet, a list opens at its start" {
  set_time_limit(120s)
  (address, width, height, control, first) = each(
    ("/", 375, 667, "Departures: 340 people", "Nadia Adler"),
    ("/?group=Operations", 768, 1024, "Laid off: 43 people", "Esra Mbeki"),
    ("/?group=Operations&reasons=resigned", 667, 375, "Laid off: 43 people", "Esra Mbeki"),
  )
  tab = open_at(address, width, height)
  tab.tap(control)
  wait(1s)
  expect 0.0 <= clearance(tab, "[role=tablist]") <= 32.0
  expect tab.texts(css("#details tbody button"))[0] == first
}
