// Where the page lands when a control sends the reader to another part of it.
import test_tabs { BrowserTab, css, open_blank_tab, role, wait }

with test_tabs

fn open_at(address: Str, width: Int, height: Int) -> BrowserTab {
  tab = open_blank_tab()
  tab.add_touch_screen()
  tab.resize(width, height)
  tab.visit(address)
  tab
}

// Returns how far something is below the toolbar, in pixels.
fn clearance(tab: BrowserTab, selector: Str) -> F64 {
  toolbar = tab.bounding_box(css(".toolbar"))
  tab.bounding_box(css(selector)).y - (toolbar.y + toolbar.height)
}

test "on a phone or a tablet, a list opens at its start" {
  set_time_limit(120s)
  (address, width, height, control, first) = each(
    ("/", 375, 667, "Departures: 340 people", "Nadia Adler"),
    ("/?group=Operations", 768, 1024, "Laid off: 43 people", "Esra Mbeki"),
    ("/?group=Operations&reasons=resigned", 667, 375, "Laid off: 43 people", "Esra Mbeki"),
  )
  tab = open_at(address, width, height)
  tab.tap(control)
  wait(1s)
  expect 0.0 <= clearance(tab, "[role=tablist]") <= 32.0
  expect tab.texts(css("#details tbody button"))[0] == first
}

// Something that's too long to show whole has to begin just below the toolbar.
fn expect_start_in_view(tab: BrowserTab, selector: Str, window_height: Int) {
  wait(1s)
  (box, gap) = (tab.bounding_box(css(selector)), clearance(tab, selector))
  expect gap >= 0.0
  expect gap <= 16.0 or box.y + box.height <= F64(window_height)
}

const sizes = [(320, 568), (667, 375), (768, 1024), (1024, 500), (1440, 900)]

// These have the shortest toolbar and the tallest.
const addresses: List<Text> = [
  "/?group=Commercial",
  "/?group=Key%20accounts&service=1-5&months=0-58&reasons=resigned,dismissed,laid-off",
]

test "at any size, every jump lands on the start of what it leads to" {
  set_time_limit(120s)
  (width, height) = each(sizes)
  tab = open_at(each(addresses), width, height)
  for control in ["#bridge .flow-departure button", "#reasons tbody tr:last-child button"] {
    tab.tap(css(control))
    expect_start_in_view(tab, "#details", height)
  }

  tab.tap(role(:tab, "Reorganizations"))
  tab.tap("Support moves under Commercial")
  expect_start_in_view(tab, "#headline", height)
  tab.tap("See the causes")
  expect_start_in_view(tab, "#restatement", height)
}

test "each jump has its own stopping place, and all but \"See the causes\" take the focus" {
  set_time_limit(120s)
  (width, height, do_causes_fit) = each((768, 1024, true), (1024, 500, false))
  tab = open_at("/?group=Commercial", width, height)
  tab.press_in(css("#bridge .flow-departure button"), "enter")
  wait(1s)
  expect tab.is_focused(css("#details")) and clearance(tab, "#details").is_near(8.0, 1.0)

  tab.tap(role(:tab, "Reorganizations"))
  tab.press_in("Support moves under Commercial", "enter")
  wait(1s)
  expect tab.is_focused(css("#headline")) and tab.bounding_box(css("h1")).y > 0.0

  // If the table fits the window, the page only goes far enough to show its foot.
  tab.press_in("See the causes", "enter")
  wait(1s)
  causes = tab.bounding_box(css("#restatement"))
  expect tab.is_focused("See the causes")
  if do_causes_fit {
    expect (causes.y + causes.height).is_near(F64(height) - 16.0, 1.0)
  } else {
    expect clearance(tab, "#restatement").is_near(8.0, 1.0)
  }
}
