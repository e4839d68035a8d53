test "ties go by reader and then title, and a page goes on after a request that has gone" {
  positions = [
    (1, "lou", "a"),
    (1, "kit", "b"),
    (2, "kit", "c"),
    (1, "kit", "a-b"),
    (0, "max", "z"),
  ].map(((ms, reader, title)) => Position { at: Moment.from_ms(ms), reader, title })
  (first, next) = one_page("inbox", positions, Wanted { limit: 2 })
  expect first == [positions[4], positions[3]]

  wanted = Wanted { from: next else "", limit: 3 }
  expect one_page("inbox", positions[..each(3, 5)], wanted)
    == ([positions[1], positions[0], positions[2]], none)
}
