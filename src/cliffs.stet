// The cliffs, in the order that they're played.
import ./helper { Helper }
import ./rock { Rock }
import ./units { point }
import ./wind { Wind }

pub data Cliff { name: Text, advice: Text, rocks: List<Rock>, helper: Helper, wind: Wind }

// Every cliff has these: the gorge's two walls, and the shelf that the gatherer stands on.
const gorge = [
  Rock([(-40.0, -9.0), (-10.0, -9.0), (-11.5, 30.0), (-40.0, 30.0)]),
  Rock([(12.5, 2.0), (40.0, 0.0), (40.0, 30.0), (11.0, 30.0)]),
  Rock([(-12.0, 0.5), (-3.5, 0.5), (-4.2, 1.4), (-12.0, 3.5)]),
]

pub const count = 6

pub type CliffNumber = Int where 0 <= it < count

pub const all: [Cliff; count] = [
  Cliff {
    name: "Straight down",
    advice: "Pay out, and brake as the basket nears the helper's hands.",
    rocks: gorge + [Rock([(-12.0, 14.0), (0.8, 14.0), (0.0, 15.2), (-12.0, 19.0)])],
    helper: Helper { feet: point(-1.0, 14.0), facing: :right },
    wind: Wind { peak: 5.0, period: 14.0 },
  },
  Cliff {
    name: "The far ledge",
    advice: "Haul at the bottom of the swing and pay out at its ends. A short rope pumps faster.",
    rocks: gorge + [Rock([(5.5, 12.0), (13.0, 12.0), (13.0, 16.0), (6.2, 13.2)])],
    helper: Helper { feet: point(7.0, 12.0), facing: :left },
    wind: Wind { peak: 10.0, period: 16.0 },
  },
  Cliff {
    name: "The needle's eye",
    advice: "Calm the swing: pay out at the bottom and haul at its ends. Go through between gusts.",
    rocks: gorge + [
      Rock([(-12.0, 9.5), (-1.0, 10.5), (-1.0, 12.5), (-12.0, 15.0)]),
      Rock([(1.0, 10.5), (13.0, 9.0), (13.0, 14.0), (1.0, 12.5)]),
      Rock([(-12.0, 18.0), (0.5, 18.0), (-0.3, 19.2), (-12.0, 23.0)]),
    ],
    helper: Helper { feet: point(-1.0, 18.0), facing: :right },
    wind: Wind { peak: -14.0, period: 13.0 },
  },
  Cliff {
    name: "The overhang",
    advice: "Pump up a swing, and pay out as the basket clears the lip. Then calm it to land.",
    rocks: gorge + [
      Rock([(-12.0, 7.5), (2.0, 8.0), (1.3, 9.0), (-12.0, 15.0)]),
      Rock([(1.5, 18.0), (13.0, 18.0), (13.0, 22.0), (2.3, 19.2)]),
    ],
    helper: Helper { feet: point(3.0, 18.0), facing: :left },
    wind: Wind { peak: 10.0, period: 16.0 },
  },
  Cliff {
    name: "Under the eaves",
    advice: "Get around the lip, and then pump again to swing in under it.",
    rocks: gorge + [
      Rock([(-2.0, 7.5), (13.0, 6.5), (13.0, 11.5), (-1.3, 8.5)]),
      Rock([(2.5, 16.0), (13.0, 16.0), (13.0, 20.5), (3.2, 17.2)]),
    ],
    helper: Helper { feet: point(3.5, 16.0), facing: :left },
    wind: Wind { peak: -10.0, period: 14.0 },
  },
  Cliff {
    name: "The long way down",
    advice: "Right of the first lip, left of the second, and calm at the end of the rope.",
    rocks: gorge + [
      Rock([(-12.0, 6.0), (1.5, 6.5), (0.9, 7.4), (-12.0, 11.0)]),
      Rock([(-0.5, 13.5), (13.0, 13.0), (13.0, 17.5), (0.2, 14.4)]),
      Rock([(-12.0, 20.0), (-0.5, 20.0), (-1.2, 21.2), (-12.0, 24.0)]),
    ],
    helper: Helper { feet: point(-1.75, 20.0), facing: :right },
    wind: Wind { peak: 11.0, period: 15.0 },
  },
]
