// Pages of requests. These go oldest first, which isn't the order of their table, so they can't use
// the store's cursors as other lists do.
import /src/core/titles { Slug }
import ./paging { Wanted }

// Where a request stands in a list. The fields are in the order that lists go by.
pub data Position { at: Moment, reader: Text, title: Slug }
pub Position is Ordered

// The positions on the wanted page of a list, and the next page's cursor, which has the last of
// them.
pub fn one_page(list: Str, positions: [Position], wanted: Wanted) -> (List<Position>, Text?) {
  claim every position in result.0 { positions.has(position) }

  start = position_in(wanted.from, list)
  var page = positions.filter(position => if start is some(last) { last < position } else { true })
  page.sort()
  if page.size <= wanted.limit { return (page, none) }

  page.truncate(wanted.limit)
  last = page[wanted.limit - 1]
  cursor = "{list}.{last.at.ms()}.{last.reader}.{last.title}"
  (page, cursor)
}

// Returns none if this isn't one of the list's cursors, which gets the first page, as elsewhere.
fn position_in(cursor: Str, list: Str) -> Position? {
  [name, ms, reader, title] = cursor.split('.').list() else return none
  if name != list { return none }
  Position { at: try Moment.checked_from_ms(try ms.to_int()), reader, title: try Slug.of(title) }
}
