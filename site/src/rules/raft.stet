// The shape of a raft. Its barges are numbered along a spiral that starts in the middle, so however
// many there are, they make a rectangle with at most one side unfinished, and the last is outside.

pub const max_width = 5
pub const max_length = 6
pub const max_barges = 30

pub type RaftSize = Int where 0 <= it <= max_barges
pub type Position = Int where 0 <= it < max_barges

// The bow is at the top.
const spiral = [
  [25, 26, 27, 28, 29],
  [24, 9, 10, 11, 12],
  [23, 8, 1, 2, 13],
  [22, 7, 0, 3, 14],
  [21, 6, 5, 4, 15],
  [20, 19, 18, 17, 16],
]

// Columns count from the port side, and rows from the bow.
pub data Slot { column: Int, row: Int }

pub fn slot(position: Position) -> Slot {
  claim spiral[result.row][result.column] == position

  Slot { column: column_of(position), row: row_of(position) }
}

table column_of(position: Position) -> Int {
  20..=25                       => 0
  6..=9 or 19 or 26             => 1
  0 or 1 or 5 or 10 or 18 or 27 => 2
  2..=4 or 11 or 17 or 28       => 3
  else                          => 4
}

table row_of(position: Position) -> Int {
  25..=29                 => 0
  9..=12 or 24            => 1
  1 or 2 or 8 or 13 or 23 => 2
  0 or 3 or 7 or 14 or 22 => 3
  4..=6 or 15 or 21       => 4
  else                    => 5
}

// The columns or rows from `from` up to, but not including, `to`.
pub data Span { from: Int, to: Int } where 0 <= from <= to <= max_length

pub fn Span.size(self) -> Int { @to - @from }

pub fn Span.has(self, index: Int) -> Bool { @from <= index < @to }

// A rectangle of slots: a whole raft, or a section of one.
pub data Block { columns: Span, rows: Span }

pub fn Block.has(self, place: Slot) -> Bool {
  claim result
    == (@columns.from <= place.column < @columns.to and @rows.from <= place.row < @rows.to)

  @columns.has(place.column) and @rows.has(place.row)
}

// The rectangle that a raft of this many barges makes.
pub fn outline(size: RaftSize) -> Block {
  claim every position in 0..size { result.has(slot(position)) }
  claim result.columns.size() <= max_width

  // The gaps in the rectangle come to less than one side of it.
  claim if size > 0 {
    result.columns.size() * result.rows.size() - size < result.columns.size()
  }

  Block { columns: columns_used(size), rows: rows_used(size) }
}

table columns_used(size: RaftSize) -> Span {
  0..=2   => Span { from: 2, to: 3 }
  3..=6   => Span { from: 2, to: 4 }
  7..=12  => Span { from: 1, to: 4 }
  13..=20 => Span { from: 1, to: 5 }
  else    => Span { from: 0, to: 5 }
}

table rows_used(size: RaftSize) -> Span {
  0..=1   => Span { from: 3, to: 4 }
  2..=4   => Span { from: 2, to: 4 }
  5..=9   => Span { from: 2, to: 5 }
  10..=16 => Span { from: 1, to: 5 }
  17..=25 => Span { from: 1, to: 6 }
  else    => Span { from: 0, to: 6 }
}

// A barge is on an outside edge if, on one of its four sides, no barge lies farther out.
pub spec fn is_on_edge(position: Position, size: RaftSize) -> Bool {
  here = slot(position)
  (every other in 0..size { slot(other).column >= here.column })
    or (every other in 0..size { slot(other).column <= here.column })
    or (every other in 0..size { slot(other).row >= here.row })
    or (every other in 0..size { slot(other).row <= here.row })
}

spec fn is_filled(column: Int, row: Int, size: RaftSize) -> Bool {
  0 <= column < max_width and 0 <= row < max_length and spiral[row][column] < size
}

// A barge is hemmed in if it has a neighbor on all four sides.
pub spec fn is_hemmed_in(position: Position, size: RaftSize) -> Bool {
  here = slot(position)
  is_filled(here.column - 1, here.row, size)
    and is_filled(here.column + 1, here.row, size)
    and is_filled(here.column, here.row - 1, size)
    and is_filled(here.column, here.row + 1, size)
}

pub proof fn no_slot_is_shared(one: Position, other: Position) {
  claim one == other or slot(one) != slot(other)
}

pub proof fn last_is_on_edge(position: Position) {
  claim is_on_edge(position, position + 1)
  claim not is_hemmed_in(position, position + 1)
}

pub proof fn inside_comes_first(inner: Position, outer: Position, size: RaftSize) {
  claim if is_hemmed_in(inner, size) and not is_hemmed_in(outer, size) { inner < outer }
}
