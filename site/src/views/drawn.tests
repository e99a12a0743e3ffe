// Reads back the sizes at which things are drawn.
import test_tabs { BrowserTab, css }

// Returns a percentage from an element's style.
pub fn percentage(tab: BrowserTab, selector: Str, property: Str) -> F64 {
  style = tab.attribute(css(selector), "style") else panic("it has no style")
  rest = style.cut_text("{property}:").1 else panic("it hasn't got that property")
  rest.cut('%').0.trim().to_float() else panic("that isn't a percentage")
}

// Moves the pointer to the middle of one of a brush's cells.
pub fn point_at_cell(tab: BrowserTab, panel: Str, cell: Int, cell_count: Int) {
  brush = css("{panel} .brush")
  tab.point_at(brush, (F64(cell) + 0.5) / F64(cell_count) * tab.bounding_box(brush).width, 50.0)
}
