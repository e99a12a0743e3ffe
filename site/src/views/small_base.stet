// Draws phrases, with the mark on a rate that has a small base, and the line that explains it.
import ../figures/phrase { Phrase, small_base_mark }

pub view SmallBaseMark() {
  <span class="small-base" role="img" aria-label="small base">{small_base_mark}</span>
}

pub view Marked(phrase: Phrase) {
  {phrase.unmarked()}
  if phrase.is_marked() { <SmallBaseMark/> }
}

// Draws the other chart's figure, which is amber if it differs from the one that's shown.
pub view Compared(shown: Phrase, other: Phrase, prefix: Str = "") {
  live words = "{prefix}{other.unmarked()}"

  if other.reads_the_same(shown) {
    <span class="same">{@words}</span>
  } else {
    <mark>{@words}</mark>
  }
  if other.is_marked() { <SmallBaseMark/> }
}

pub view SmallBaseNote(near: [Phrase]) {
  live is_needed = near.any(it => it.is_marked())

  <p class="note" class.small-base-note={@is_needed} class.unneeded={not @is_needed}>
    "{small_base_mark} Small base: under ten person-years, so one leaver moves the rate by more than ten points."
  </p>
}
