// The parts of the picture that stay still: the sky, the rock, the combs and the two people.
import extra/tui { Color }
import ./cliffs { Cliff }
import ./helper { Facing, Helper }
import ./palette
import ./picture { Patch, Picture }
import ./rock { Rock }
import ./route
import ./units { Point, point }

// At the smallest screen size, each of a sprite's letters is one pixel.
const sprite_pixel = 0.5

const gatherer = [".ttt.", "..s.s", "..gg.", "..g..", ".l.l."]
const waiting_helper = [".ttt.", "..s.s", "..rr.", "..r..", ".l.l."]
const comb = ["xxxxx", "xhhhx", ".hhh.", "..h.."]

const gatherer_feet = point(-4.75, 0.5)

// Where the bees come from.
pub const hive = point(-8.0, 4.0)

table sprite_color(letter: u8) -> Color? {
  'h'  => palette.honey
  'x'  => palette.wax
  'w'  => palette.wicker
  't'  => :rgb(230, 210, 140)
  's'  => :rgb(215, 160, 120)
  'g'  => :rgb(90, 190, 200)
  'r'  => :rgb(225, 75, 85)
  'l'  => :rgb(200, 195, 205)
  else => none
}

// A blank picture of the whole gorge. If any of `places` would be outside it, it takes in more.
fn framing(columns: Size, rows: Size, places: [Point]) -> Picture {
  var low = point(-14.0, -2.5), high = point(14.0, 20.5)
  usual = Picture(columns, rows, low, high)
  if places.all(place => usual.has(place)) { return usual }

  // A place that was right on the edge could be rounded out of the picture.
  margin = point(0.01, 0.01)
  for place in places {
    (low, high) = (low.min(place - margin), high.max(place + margin))
  }

  Picture(columns, rows, low, high)
}

// A picture of the whole gorge and all of `in_view`, with only its sky.
pub fn sky(columns: Size, rows: Size, in_view: [Point] = []) -> Picture {
  var picture = framing(columns, rows, in_view)
  for row in 0..rows {
    air = palette.sky(F64(row) / F64(rows))
    for column in 0..columns {
      place = picture.place_of(column, row * 2)
      ridge = 15.5 + 2.2 * (place.x * 0.33 + 1.0).sin() + 0.8 * (place.x * 0.9).sin()
      picture.set_backdrop(column, row, if place.y > ridge { palette.mountain } else { air })
    }
  }

  picture
}

pub fn draw_cliff(edit picture: Picture, cliff: Cliff) {
  draw_sprite(edit picture, comb, hive + point(-0.5, 0.3), :right)
  draw_sprite(edit picture, comb, hive + point(2.25, -0.5), :right)
  for y in 0..picture.rows * 2 {
    for x in 0..picture.columns {
      if rock_color(cliff.rocks, picture.place_of(x, y), picture.scale) is some(color) {
        picture.paint(x, y, color)
      }
    }
  }

  // The rope runs from the gatherer's hands over the tip of a pole.
  picture.line(gatherer_feet + point(1.2, -1.6), route.anchor, palette.rope)
  for knot in 0..=60 {
    (x, y) = picture.pixel_at(point(-4.0, 0.7).mix(route.anchor, F64(knot) / 61.0))
    picture.paint(x, y, palette.bamboo)
  }

  draw_sprite(edit picture, gatherer, gatherer_feet - point(0.0, 0.25), :right)
}

// If any of `in_front` would hide some of their head, they step back until it doesn't.
pub fn draw_helper(edit picture: Picture, waiting: Helper, in_front: [Patch] = []) {
  var base = waiting.feet - point(0.0, 0.25)
  while in_front.any(patch => patch.overlaps(head_patch(picture, base, waiting.facing))) {
    base.x -= waiting.facing.sign / picture.scale
  }

  draw_sprite(edit picture, waiting_helper, base, waiting.facing)
}

// A helper's hat and face are the top two of their five rows.
fn head_patch(picture: Picture, base: Point, facing: Facing) -> Patch {
  body = sprite_patch(picture, waiting_helper, base, facing)
  Patch { ..body, bottom: body.top + (body.bottom - body.top) * 2 / 5 }
}

// A very wide or tall terminal sees past the ends of the rocks, so they're drawn as if they went
// on.
fn depth_in(rocks: [Rock], place: Point) -> F64 {
  nearest = place.max(point(-30.0, -7.0)).min(point(30.0, 28.0))
  var depth = -F64.infinity()
  for stone in rocks { depth = max(depth, stone.depth_at(nearest)) }
  depth
}

// Returns none in the open air.
fn rock_color(rocks: [Rock], place: Point, scale: F64) -> Color? {
  depth = depth_in(rocks, place)
  if depth < 0.0 { return none }
  if depth_in(rocks, place + point(0.0, -1.0 / scale)) < 0.0 {
    is_steep = depth < 0.5 / scale and depth_in(rocks, place + point(0.0, 1.0)) < 0.2
    return if is_steep { palette.lit_rock } else { palette.grass }
  }

  if depth < 1.0 / scale { return palette.lit_rock }
  layer = (place.y * 0.7 + place.x * 0.12 + 0.4 * (place.x * 0.8).sin()).floor_mod(3.0)
  palette.rock_layers[layer.to_int_clamped(0, 2)]
}

// The middle of the sprite's bottom row goes at `base`.
pub fn sprite_patch(picture: Picture, art: [Str], base: Point, facing: Facing) -> Patch {
  (x, y) = picture.pixel_at(base)
  width = pixels_for(art[0].size, picture.scale)
  left = x - (if facing is :right { width / 2 } else { (width - 1) / 2 })
  Patch {
    left,
    top: y - pixels_for(art.size, picture.scale) + 1,
    right: left + width - 1,
    bottom: y,
  }
}

fn draw_sprite(edit picture: Picture, art: [Str], base: Point, facing: Facing) {
  patch = sprite_patch(picture, art, base, facing)
  each_pixel(art, patch, facing, (x, y, color) => picture.paint(x, y, color))
}

// Stretches a sprite over the patch, and visits each pixel that it colors, from the top down.
// Sprites are written facing right.
pub fn each_pixel(art: [Str], patch: Patch, facing: Facing, visit: fn(Int, Int, Color)) {
  (width, height) = (patch.right - patch.left + 1, patch.bottom - patch.top + 1)
  for y in 0..height {
    row = art[(2 * y + 1) * art.size / (2 * height)]
    for x in 0..width {
      color = sprite_color(row[(2 * x + 1) * row.size / (2 * width)]) else continue
      visit(if facing is :right { patch.left + x } else { patch.right - x }, patch.top + y, color)
    }
  }
}

// Each letter gets a pixel even in a picture that has shrunk, or a face could be left out.
fn pixels_for(letters: Size, scale: F64) -> Int {
  max((F64(letters) * sprite_pixel * scale).round().to_int_clamped(1, 10_000), letters)
}
