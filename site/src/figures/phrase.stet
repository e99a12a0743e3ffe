// A figure, or a piece of a sentence. A rate stays a Rate until it's drawn, so whatever draws it
// can ask whether its base is small.
import ../rules/rate { Rate }

// `points` is a difference between two rates. Either is none if there was nobody to count.
pub type Phrase = words(Text) | rate(Rate?) | points(F64?)

pub const small_base_mark = "†"

pub fn Phrase.is_marked(self) -> Bool {
  claim result == (self is :rate(some(it)) and it.has_small_base())

  self is :rate(some(rate)) and rate.has_small_base()
}

// Whoever draws this has to draw the mark after it.
pub fn Phrase.unmarked(self) -> Text {
  match self {
    :words(words) => words
    :rate(none) | :points(none) => "–"
    :rate(some(rate)) => "{rate.percent.to_fixed(1)}%"
    :points(some(gap)) if gap == 0.0 => "0"
    :points(some(gap)) => "{if gap > 0.0 { "+" } else { "−" }}{gap.abs().to_fixed(1)} pts"
  }
}

pub fn Phrase.written(self) -> Text {
  claim if self is :rate(shown) {
    result.ends_with(small_base_mark) == (shown is some(it) and it.has_small_base())
  }

  if @is_marked() { @unmarked() + small_base_mark } else { @unmarked() }
}

// For a label that only a screen reader gets.
pub fn Phrase.spoken(self) -> Text {
  if @is_marked() { "{@unmarked()} (small base)" } else { @unmarked() }
}

// Whether the two charts agree on a figure. Figures are compared as they're rounded, and a mark
// isn't a difference.
pub fn Phrase.reads_the_same(self, other: Phrase) -> Bool { @unmarked() == other.unmarked() }
