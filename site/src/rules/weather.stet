// The creek swells toward noon and falls again by morning. Silt only settles under water, so it's
// this fall that leaves a sandbar dry.
import ./grid { waterline }

// `strength` and `muddiness` are multiples of a quiet morning's.
pub data Water { level: Int = waterline, strength: F64 = 1.0, muddiness: F64 = 1.0 }

// `ticks` is how long the day lasts. The other numbers describe the water at its highest.
pub table Weather | ticks: Int | rise: F64 | strength: F64 | muddiness: F64 {
  fair            | 120        | 8.0       | 1.17          | 1.3
  rain            | 150        | 18.0      | 1.45          | 3.0
  flood           | 420        | 40.0      | 2.8           | 1.8
}

// The forecast is the same every season, so a player can plan for it.
pub table weather_on(day: Int) -> Weather {
  4 or 9 or 13 or 17 => :rain
  21                 => :flood
  else               => :fair
}

claim every day in 1..=20 {
  weather_on(day) == if [4, 9, 13, 17].has(day) { Weather.rain } else { Weather.fair }
}

pub fn Weather.water_at(self, tick: Int) -> Water {
  // The water has always fallen by the end of the day, and the flood crests 40 grains above that.
  claim if tick == @ticks { result.level == waterline }
  claim if self is :flood and tick == 210 { result.level == waterline + 40 }

  progress = F64(tick) / F64(@ticks)
  swell = 4.0 * progress * (1.0 - progress)
  Water {
    level: waterline + (@rise * swell).round().to_int_clamped(0, waterline),
    strength: 1.0 + (@strength - 1.0) * swell * swell,
    muddiness: 1.0 + (@muddiness - 1.0) * swell,
  }
}

expect Weather.flood.water_at(210).level == 160
expect Weather.all.all(weather => weather.water_at(weather.ticks) == Water {})
