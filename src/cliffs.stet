// The cliffs, in the order that they're played.
import ./helper { Helper }
import ./rock { Rock }
import ./units { point }
import ./wind { Wind }

pub data Cliff { name: Text, advice: Text, rocks: List<Rock>, helper: Helper, wind: Wind }

// Every cliff has these: the gorge's two walls, and the shelf that the gatherer stands on.
const gorge = [
  Rock([(-40.0, -9.0), (-10.0, -9.0), (-11.5, 30.0), (-40.0, 30.0)]),
  Rock([(12.5, 2.0), (40.0, 0.0), (40.0, 30.0), (11.0, 30.0)]),
  Rock([(-12.0, 0.5), (-3.5, 0.5), (-4.2, 1.4), (-12.0, 3.5)]),
]

pub const all: List<Cliff> = [
  Cliff {
    name: "Straight down",
    advice: "Pay out, and brake as the basket nears the helper's hands.",
    rocks: gorge + [Rock([(-12.0, 14.0), (0.8, 14.0), (0.0, 15.2), (-12.0, 19.0)])],
    helper: Helper { feet: point(-1.0, 14.0), facing: :right },
    wind: Wind { peak: 5.0, period: 14.0 },
  },
]
