// Reads back the sizes at which things are drawn.
import test_tabs { BrowserTab, css }

// Returns a percentage from an element's style.
pub fn percentage(tab: BrowserTab, selector: Str, property: Str) -> F64 {
  style = tab.attribute(css(selector), "style") else panic("it has no style")
  rest = style.cut_text("{property}:").1 else panic("it hasn't got that property")
  rest.cut('%').0.trim().to_float() else panic("that isn't a percentage")
}
