// Cutting a raft into sections that are small enough for a lock or a bend.
import ./raft { Block, RaftSize, Slot, Span, outline, slot }

// How many barges a place can take abreast, and how many end to end. Open water is `full`.
pub table Gauge | width: Int | length: Int {
  small         | 2          | 3
  medium        | 3          | 3
  wide          | 5          | 3
  full          | 5          | 6
}

pub fn Gauge.label(self) -> Text { "{@width}×{@length}" }

pub table next_gauge(gauge: Gauge) -> Gauge {
  :small  => :medium
  :medium => :wide
  else    => :full
}

pub fn is_smaller(one: Gauge, other: Gauge) -> Bool {
  claim result == (one.width < other.width or one.length < other.length)

  Int(one) < Int(other)
}

pub spec fn fits(section: Block, gauge: Gauge) -> Bool {
  section.columns.size() <= gauge.width and section.rows.size() <= gauge.length
}

// Whether these are the sections of a raft of this size: each barge is in exactly one of them, and
// none of them is empty.
pub spec fn make_up(sections: [Block], size: RaftSize) -> Bool {
  (every position in 0..size { sections.count(section => section.has(slot(position))) == 1 })
    and every section in sections {
      any position in 0..size { section.has(slot(position)) }
    }
}

// No two barges of a section that fits are farther apart than the gauge allows.
pub proof fn barges_fit(section: Block, gauge: Gauge, one: Slot, other: Slot) {
  require fits(section, gauge) and section.has(one) and section.has(other)
  claim one.column - other.column < gauge.width and one.row - other.row < gauge.length
}

// A raft is cut across into bands, and each band lengthwise into strips.
const max_bands = 2
const max_strips = 3

// The sections of a raft in the order that they go through, which is from the bow to the stern.
pub fn cut(size: RaftSize, gauge: Gauge) -> List<Block> {
  claim every section in result { fits(section, gauge) }
  claim make_up(result, size)

  whole = outline(size)
  var sections = List<Block>()
  for band in 0..max_bands {
    rows = piece(whole.rows, band, gauge.length)
    for strip in 0..max_strips {
      invariant every position in 0..size {
        place = slot(position)
        is_cut = place.row < rows.from
          or (rows.has(place.row) and place.column < whole.columns.from + strip * gauge.width)
        sections.count(section => section.has(slot(position))) == (if is_cut { 1 } else { 0 })
      }

      section = Block { columns: piece(whole.columns, strip, gauge.width), rows }

      if has_a_barge(section, size) { sections.push(section) }
    }
  }

  sections
}

// One of the pieces that a span is cut into. Those past its end are empty.
fn piece(span: Span, index: Size, most: Size) -> Span {
  Span {
    from: min(span.from + index * most, span.to),
    to: min(span.from + (index + 1) * most, span.to),
  }
}

fn has_a_barge(section: Block, size: RaftSize) -> Bool {
  claim result == any position in 0..size { section.has(slot(position)) }

  for position in 0..size {
    if section.has(slot(position)) { return true }
  }

  false
}
