// The winds that tests share, and a slow model of when they call for shelter.

import random { Rng }
import /src/mount { Storm }
import /src/sky { Wind }

// A steady wind, in meters a second, from a bearing in degrees.
pub fn blowing(speed: Int, seconds: Int, from: Int = 0) -> List<Wind> {
  List.filled(seconds, Wind { speed: speed * 1000, from: from * 1000 })
}

// Winds from any side, at speeds from `least` to `most`.
pub fn draw_winds(edit rng: Rng, least: Int, most: Int, seconds: Int) -> List<Wind> {
  List.filled_by(seconds, _ => Wind { speed: rng.between(least, most), from: rng.below(360_000) })
}

// Winds that are calm for a drawn mount, but for a gust now and then.
pub fn draw_weather(edit rng: Rng, seconds: Int) -> List<Wind> {
  List.filled_by(seconds, _ => Wind {
    speed: if rng.chance(0.04) { 25_000 } else { rng.below(15_000) },
    from: rng.below(360_000),
  })
}

// Whether some storm wind is among these, and hasn't been followed by enough calm seconds in a row
// and then one more to leave in.
pub fn calls_for_shelter(winds: [Int], storm: Storm) -> Bool {
  gust = winds.find_last_where(wind => wind >= storm.retreat_wind) else return false
  for start in gust + 1..winds.size - storm.calm_seconds {
    lull = winds[start..start + storm.calm_seconds + 1]
    if lull.all(wind => wind <= storm.calm_wind) { return false }
  }

  true
}
