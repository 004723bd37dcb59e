import ./mount { Position }
import /tests/support/weather { calls_for_shelter }

const rule = Storm {
  position: Position { azimuth: 0, elevation: 90_000 },
  retreat_wind: 4,
  calm_wind: 2,
  calm_seconds: 3,
}

test "the watch agrees with a search of the past, for every seven seconds of weather" {
  storm = Storm { ..rule, calm_seconds: each(0, 1, 3) }
  for number in 0..3.pow(7) {
    winds = List.filled_by(7, at => 2 + number / 3.pow(at) % 3)
    var watch = Watch.new()
    for at, wind in winds {
      watch.observe(wind, storm)
      expect watch.is_sheltering() == calls_for_shelter(winds[..at + 1], storm)
    }
  }
}
