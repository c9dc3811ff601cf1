// Ranges of numbers of drops. A number of drops is always counted from zero.

// Every number of drops from `fewest` to `most`, with both included.
pub data Span { fewest: Size, most: Size } where fewest <= most

pub fn Span.only(drops: Size) -> Span { Span { fewest: drops, most: drops } }

pub fn Span.has(self, drops: Int) -> Bool { @fewest <= drops <= @most }

// What two sets of categories can take between them.
pub fn Span.plus(self, other: Span) -> Span {
  require @most + other.most <= Size.largest()

  Span { fewest: @fewest + other.fewest, most: @most + other.most }
}

// What the other categories can take, once a part of them is left out.
pub fn Span.without(self, part: Span) -> Span {
  require 0 <= @fewest - part.fewest <= @most - part.most

  Span { fewest: @fewest - part.fewest, most: @most - part.most }
}

// The numbers in this span that leave the others a number that they can take, if the two are to add
// up to one that's wanted.
pub fn Span.shares_of(self, wanted: Span, others: Span) -> Span {
  require @fewest + others.fewest <= wanted.most and wanted.fewest <= @most + others.most

  Span {
    fewest: max(@fewest, wanted.fewest - others.most),
    most: min(@most, wanted.most - others.fewest),
  }
}
