// The parts of the picture that stay still: the sky, the rock, the combs and the two people.
import extra/tui { Color }
import ./cliffs { Cliff }
import ./helper { Facing, Helper }
import ./palette
import ./picture { Picture }
import ./rock { Rock }
import ./route
import ./units { Point, point }

// At the smallest screen size, each of a sprite's letters is one pixel.
const sprite_pixel = 0.5

const gatherer = [".ttt.", "..s.s", "..gg.", "..g..", ".l.l."]
const waiting_helper = [".ttt.", "..s.s", "..rr.", "..r..", ".l.l."]
const comb = ["xxxxx", "xhhhx", ".hhh.", "..h.."]

const gatherer_feet = point(-4.75, 0.5)

// Where the bees come from.
pub const hive = point(-8.0, 4.0)

table sprite_color(letter: u8) -> Color? {
  'h'  => palette.honey
  'x'  => palette.wax
  'w'  => palette.wicker
  't'  => :rgb(230, 210, 140)
  's'  => :rgb(215, 160, 120)
  'g'  => :rgb(90, 190, 200)
  'r'  => :rgb(225, 75, 85)
  'l'  => :rgb(200, 195, 205)
  else => none
}

// A blank picture of the whole gorge. If any of `places` would be outside it, it takes in more.
fn framing(columns: Size, rows: Size, places: [Point]) -> Picture {
  var low = point(-14.0, -2.5), high = point(14.0, 20.5)
  usual = Picture(columns, rows, low, high)
  if places.all(place => usual.has(place)) { return usual }

  // A place that was right on the edge could be rounded out of the picture.
  margin = point(0.01, 0.01)
  for place in places {
    (low, high) = (low.min(place - margin), high.max(place + margin))
  }

  Picture(columns, rows, low, high)
}

// A picture of the whole gorge and all of `in_view`, with only its sky.
pub fn sky(columns: Size, rows: Size, in_view: [Point] = []) -> Picture {
  var picture = framing(columns, rows, in_view)
  for row in 0..rows {
    air = palette.sky(F64(row) / F64(rows))
    for column in 0..columns {
      place = picture.place_of(column, row * 2)
      ridge = 15.5 + 2.2 * (place.x * 0.33 + 1.0).sin() + 0.8 * (place.x * 0.9).sin()
      picture.set_backdrop(column, row, if place.y > ridge { palette.mountain } else { air })
    }
  }

  picture
}

pub fn draw_cliff(edit picture: Picture, cliff: Cliff) {
  draw_sprite(edit picture, comb, hive + point(-0.5, 0.3), :right)
  draw_sprite(edit picture, comb, hive + point(2.25, -0.5), :right)
  for y in 0..picture.rows * 2 {
    for x in 0..picture.columns {
      if rock_color(cliff.rocks, picture.place_of(x, y), picture.scale) is some(color) {
        picture.paint(x, y, color)
      }
    }
  }

  // The rope runs from the gatherer's hands over the tip of a pole.
  picture.line(gatherer_feet + point(1.2, -1.6), route.anchor, palette.rope)
  for knot in 0..=60 {
    (x, y) = picture.pixel_at(point(-4.0, 0.7).mix(route.anchor, F64(knot) / 61.0))
    picture.paint(x, y, palette.bamboo)
  }

  draw_sprite(edit picture, gatherer, gatherer_feet - point(0.0, 0.25), :right)
  draw_helper(edit picture, cliff.helper)
}

pub fn draw_helper(edit picture: Picture, waiting: Helper) {
  draw_sprite(edit picture, waiting_helper, waiting.feet - point(0.0, 0.25), waiting.facing)
}

// A very wide or tall terminal sees past the ends of the rocks, so they're drawn as if they went
// on.
fn depth_in(rocks: [Rock], place: Point) -> F64 {
  nearest = place.max(point(-30.0, -7.0)).min(point(30.0, 28.0))
  var depth = -F64.infinity()
  for stone in rocks { depth = max(depth, stone.depth_at(nearest)) }
  depth
}

// Returns none in the open air.
fn rock_color(rocks: [Rock], place: Point, scale: F64) -> Color? {
  depth = depth_in(rocks, place)
  if depth < 0.0 { return none }
  if depth_in(rocks, place + point(0.0, -1.0 / scale)) < 0.0 {
    is_steep = depth < 0.5 / scale and depth_in(rocks, place + point(0.0, 1.0)) < 0.2
    return if is_steep { palette.lit_rock } else { palette.grass }
  }

  if depth < 1.0 / scale { return palette.lit_rock }
  layer = (place.y * 0.7 + place.x * 0.12 + 0.4 * (place.x * 0.8).sin()).floor_mod(3.0)
  palette.rock_layers[layer.to_int_clamped(0, 2)]
}

// The middle of the sprite's bottom row goes at `base`. Sprites are written facing right.
pub fn draw_sprite(edit picture: Picture, art: [Str], base: Point, facing: Facing) {
  (base_x, base_y) = picture.pixel_at(base)
  width = pixels_for(art[0].size, picture.scale)
  height = pixels_for(art.size, picture.scale)
  for y in 0..height {
    row = art[(2 * y + 1) * art.size / (2 * height)]
    for x in 0..width {
      color = sprite_color(row[(2 * x + 1) * row.size / (2 * width)]) else continue
      offset = if facing is :right { x - width / 2 } else { width / 2 - x }
      picture.paint(base_x + offset, base_y - height + 1 + y, color)
    }
  }
}

// Each letter gets a pixel even in a picture that has shrunk, or a face could be left out.
fn pixels_for(letters: Size, scale: F64) -> Int {
  max((F64(letters) * sprite_pixel * scale).round().to_int_clamped(1, 10_000), letters)
}
