import ./core/requests { TitleRequest }

test "a request's opening is the first later reading of its title, in whatever order times come" {
  asked_at = Moment.from_seconds(10)
  var state = State {}
  state.requests.insert(("kit", "castle"), TitleRequest(none, asked_at))
  offsets = [each(-1ms, 0ms, 1ms), each(-1ms, 0ms, 1ms)]
  for number, offset in offsets {
    reading = SharedReading { title: "castle", at: asked_at + offset, shows_time: false }
    state.shared_readings.insert(("kit", number), reading)
    state.shared_readings.insert(("jo", number), reading)
  }

  other = SharedReading { title: "bears", at: asked_at + 1s, shows_time: true }
  state.shared_readings.insert(("kit", 2), other)
  for (reader, number) in find(state) { mark(edit state, reader, number) }
  expect state.requests.get(("kit", "castle"))?.opening == offsets.find(1ms)
}
