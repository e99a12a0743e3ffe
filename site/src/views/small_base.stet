// The mark on a rate that has a small base, and the line that explains it.
import ../figures/wording { is_marked, small_base_mark }

pub view SmallBaseMark() {
  <span class="small-base" role="img" aria-label="small base">{small_base_mark}</span>
}

// Draws text that may have rates in it, and gives each mark a name for screen readers.
pub view Marked(text: Str) {
  for at, piece in text.split_text(small_base_mark) key at {
    if at > 0 { <SmallBaseMark/> }
    {piece}
  }
}

// `figures` are those that it's near, as they're written.
pub view SmallBaseNote(figures: [Text]) {
  live is_needed = figures.any(figure => is_marked(figure))

  <p class="note" class.small-base-note={@is_needed} class.unneeded={not @is_needed}>
    "{small_base_mark} Small base: under ten person-years, so one leaver moves the rate by more than ten points."
  </p>
}
