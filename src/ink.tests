// Reads a drawn frame back into places in meters, so that a test can compare what a player sees
// with what's really there.
import extra/tui { Color, Frame }
import ./picture { Picture }
import ./units { Point, point }

pub type Kind = dot | pixel | letter(Char)
pub data Spot { kind: Kind, place: Point, color: Color }

// At this size, a dot is an eighth of a meter square, and a cell is 0.25 m wide and 0.5 m high.
pub const columns = 112
pub const rows = 46

// No place in such a dot is farther than this from its middle.
pub const dot_radius = 0.09

// How many more columns or rows a generated picture has than the smallest.
pub type Extra = Int where 0 <= it <= 60

pub const hat: Color = :rgb(230, 210, 140)
pub const skin: Color = :rgb(215, 160, 120)
pub const shirt: Color = :rgb(225, 75, 85)

// The column and row of each of a braille character's dots, from its lowest bit up.
const braille = [(0, 0), (0, 1), (0, 2), (1, 0), (1, 1), (1, 2), (0, 3), (1, 3)]

pub fn frame_of(picture: Picture) -> Frame {
  var frame = Frame.new((picture.columns, picture.rows))
  picture.draw(edit frame)
  frame
}

pub fn of(picture: Picture) -> List<Spot> { in_frame(frame_of(picture), picture) }

// `layout` has the size and the scale of the picture at the frame's top left.
pub fn in_frame(frame: Frame, layout: Picture) -> List<Spot> {
  var spots = List<Spot>()
  for row, runs in frame.runs()[..layout.rows] {
    var column = 0
    for run in runs {
      for shown in run.text.chars {
        top = layout.place_of(column, row * 2)
        spots.append(in_cell(shown, run.style.color, run.style.background, top, layout.scale))
        column += 1
      }
    }
  }

  spots
}

// `top` is the middle of the cell's upper pixel.
fn in_cell(shown: Char, color: Color, behind: Color, top: Point, scale: F64) -> List<Spot> {
  if shown is ' ' | '▀' | '▄' | '█' {
    upper = if shown is '▀' | '█' { color } else { behind }
    lower = if shown is '▄' | '█' { color } else { behind }
    return [
      Spot { kind: :pixel, place: top, color: upper },
      Spot { kind: :pixel, place: top + point(0.0, 1.0) / scale, color: lower },
    ]
  }

  if shown is not '\u{2800}'..='⣿' {
    return [Spot { kind: :letter(shown), place: top + point(0.0, 0.5) / scale, color }]
  }

  var dots = List<Spot>()
  for bit, (x, y) in braille {
    if ((Int(shown) >> bit) & 1) == 0 { continue }
    offset = point(F64(x) - 0.5, F64(y) - 0.5) / (2.0 * scale)
    dots.push(Spot { kind: :dot, place: top + offset, color })
  }

  dots
}

// Whether a place is in the picture, and at least `margin` from its edges.
pub fn covers(picture: Picture, place: Point, margin: F64 = 0.0) -> Bool {
  room = 0.5 / picture.scale - margin
  low = picture.place_of(0, 0)
  high = picture.place_of(picture.columns - 1, picture.rows * 2 - 1)
  low.x - room <= place.x < high.x + room and low.y - room <= place.y < high.y + room
}

pub fn places(spots: [Spot], kind: Kind, color: Color) -> List<Point> {
  spots.filter(spot => spot.kind == kind and spot.color == color).map(spot => spot.place)
}

pub fn is_near_any(place: Point, others: [Point], distance: F64) -> Bool {
  others.any(other => (other - place).length() <= distance)
}

pub fn middle(all: [Point]) -> Point {
  point(all.sum(place => place.x), all.sum(place => place.y)) / F64(all.size)
}

pub fn distance_to_line(place: Point, from: Point, to: Point) -> F64 {
  if from == to { return (place - from).length() }
  along = (place - from).dot(to - from) / (to - from).length_squared()
  (place - from.mix(to, along.clamp(0.0, 1.0))).length()
}

test "what's drawn is read back at the same place" (x: u8, y: u8) {
  place = point(F64(x), F64(y)) / 64.0
  var dotted = Picture(16, 8, point(0.0, 0.0), point(4.0, 4.0)), painted = copy dotted
  dotted.dot(place, :red)
  [dot] = places(of(dotted), :dot, :red) else panic("there wasn't one dot")
  expect (dot - place).length() <= dot_radius

  (column, row) = painted.pixel_at(place)
  painted.paint(column, row, :red)
  [pixel] = places(of(painted), :pixel, :red) else panic("there wasn't one pixel")
  expect (pixel - place).max_abs_component() <= 0.125
}

// The ghost's outline, found by its shape and not by its color.
pub fn outline(spots: [Spot]) -> List<Point> {
  spots.filter(spot => spot.kind is :letter('│' | '╰' | '─' | '╯')).map(spot => spot.place)
}

// Whether rock, a person, a line of dots, a bee, a drop, an X, the ghost or an arrow is drawn with
// it.
pub fn is_taken(shown: Char) -> Bool {
  shown is '\u{2800}'..='⣿' | '←'..='↙' or " ▀▄█*•·X│╰─╯".char_list().has(shown)
}

// Without color, the basket has to be just where the characters are that nothing else is drawn
// with.
pub fn check_basket_shape(picture: Picture, place: Point) {
  own = of(picture).filter(spot => spot.kind is :letter(shown) and not is_taken(shown))
  pixel = 1.0 / picture.scale
  expect own.all(spot => (spot.place - place).max_abs_component() <= 1.0 + 1.5 * pixel)
  expect not own.is_empty()
}
