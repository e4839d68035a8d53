// How a history is stored: each reader's rows are numbered in order of time, with no gaps. The
// first is 0, and a row keeps its number when older ones are dropped.
import server/store

pub const max_readings = 200_000

pub type Rows<V: Copy + Owned> = store.Table<(Text, Int), V>

// The number that this reader's next row will get.
pub fn next<V: Copy + Owned>(rows: Rows<V>, reader: Str) -> Int {
  // It's above all of theirs, so a row that's added later has a higher number.
  claim every number: Int {
    if rows.row((reader, number)) is not none { number < result }
  }

  (_, newest) = rows.all().under(reader).reversed().limit(1).keys().first() else return 0
  newest + 1
}

// The number of the oldest row that's kept.
pub fn oldest<V: Copy + Owned>(rows: Rows<V>, reader: Str) -> Int {
  next(rows, reader) - rows.count_under(reader)
}

pub fn at<V: Copy + Owned>(rows: Rows<V>, reader: Str, number: Int) -> V {
  rows.get((reader, number)) else panic("a history has no gaps")
}

// Adds a row. If the reader already had `limit`, it drops the oldest, and returns that with its
// number.
pub fn append<V: Copy + Owned>(
  edit rows: Rows<V>,
  reader: Str,
  take row: V,
  limit: Int,
) -> (Int, V)? {
  require limit > 0
  spec added = next(old rows, reader)
  spec is_full = (old rows).count_under(reader) >= limit
  claim (old rows).row((reader, added)) is none
  claim every key: (Text, Int) {
    if key.0 == reader and key.1 == added {
      identical(rows.row(key), some(old row))
    } else if key.0 == reader and key.1 == added - limit and is_full {
      rows.row(key) is none
    } else {
      identical(rows.row(key), (old rows).row(key))
    }
  }

  claim rows.count_under(reader) == (old rows).count_under(reader) + if is_full { 0 } else { 1 }

  number = next(rows, reader)
  rows.insert((reader, number), row)
  if rows.count_under(reader) <= limit { return none }

  dropped = at(rows, reader, number - limit)
  rows.remove((reader, number - limit))
  (number - limit, dropped)
}
