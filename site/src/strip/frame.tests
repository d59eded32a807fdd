import ../log/message { Message }
import ../rules/archive { Chat }
import ./track { Setting }

fn track_with(gaps: [u16]) -> Frozen<Track> {
  var messages = [Message { at: 0, author: "a", body: "", source: "" }].list()
  for gap in gaps {
    messages.push(Message { ..messages[0], at: messages[messages.size - 1].at + gap })
  }

  shown = List.filled_by(messages.size, i => i)
  Frozen.of(Track(Chat(messages), shown, Setting { columns: 40, has_name_above: false }))
}

test "the band is ruled by the clock, and the lines by the rows" {
  track = track_with([60, 540])
  band = Frame(track, Camera { depth: Level.band.depth }, 488.0)
  expect band.level() == :band and [0, 1, 2].map(i => band.y(i).round()) == [44.0, 84.0, 444.0]
  lines = Frame(track, Camera { depth: Level.lines.depth }, 488.0)
  expect lines.level() == :lines and [0, 1, 2].map(i => lines.y(i)) == [44.0, 73.0, 102.0]
}

test "zooming keeps what's under the pointer there, all the way from band to lines" {
  track = track_with(List.filled_by(3000, i => if i % 40 == 0 { u16(60_000) } else { 30 }))
  var frame = Frame(track, Camera { depth: Level.band.depth }, 600.0)
  place = frame.held_at(250.0).place
  for _ in 0..40 {
    frame = Frame(track, frame.moved(250.0, 0.0, 1.25), 600.0)
    expect frame.held_at(250.0).place.is_near(place, 0.001)
  }

  expect frame.level() == :lines
}

test "no gesture loses the track or puts it out of order" (
  gaps: List<u16>,
  moves: List<(u8, i16, u8)>,
) {
  track = track_with(gaps)
  var frame = Frame(track, Camera {}, 300.0)
  for (y, distance, growth) in moves {
    frame = Frame(track, frame.moved(F64(y), F64(distance), F64(growth) / 32.0), 300.0)
    expect frame.y(0) <= margin + 0.001 and frame.y(gaps.size) >= margin - 0.001
    for place in 0..gaps.size { expect frame.y(place) <= frame.y(place + 1) }
  }
}

test "a log that's all from one moment can't be dragged off the band" {
  track = track_with(List.filled(1000, u16(0)))
  band = Frame(track, Camera { depth: -4.7 }, 300.0)
  dragged = Frame(track, band.moved(0.0, -500.0, 1.0), 300.0)
  expect dragged.level() == :band and dragged.y(1000) == margin
}
