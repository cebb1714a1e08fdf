// Gusts come on a steady beat with still air between them, so that a player can plan around them.
import math { pi }

const gust_seconds = 3.0

// `peak` is a gust's top speed in meters a second, and is negative if it blows to the left. A gust
// begins every `period` seconds, and the first comes at once.
pub data Wind { peak: F64, period: F64 }

pub fn Wind.speed_at(self, time: F64) -> F64 {
  into_gust = time.floor_mod(@period)
  if into_gust >= gust_seconds { return 0.0 }
  @peak * (pi * into_gust / gust_seconds).sin().powi(2)
}

// Returns none during a gust.
pub fn Wind.seconds_to_gust(self, time: F64) -> F64? {
  into_gust = time.floor_mod(@period)
  if into_gust < gust_seconds { none } else { @period - into_gust }
}

// How far the air has moved since the start, which is how far it has carried anything light.
pub fn Wind.drift_at(self, time: F64) -> F64 {
  into_gust = min(time.floor_mod(@period), gust_seconds)
  whole_gusts = (time / @period).floor() * gust_seconds
  swell = (2.0 * pi * into_gust / gust_seconds).sin() * gust_seconds / (2.0 * pi)
  @peak * (whole_gusts + into_gust - swell) / 2.0
}
