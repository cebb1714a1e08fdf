// The way that a taut rope runs from the gatherer to the basket, bending over corners of rock.
import ./rock { Rock }
import ./units { Point, point }

pub const anchor = point(0.0, 0.0)

// How far from a corner a basket passes as it's hauled over it.
const lip_gap = 0.1

// `turn` is 1 if the rope turns clockwise at this corner, and -1 if it turns the other way.
data Bend { corner: Point, turn: F64 }

pub type Route { bends: List<Bend> = [] }

pub fn Route.new() -> Route { Route {} }

// The anchor, and then each corner that the rope bends over.
pub fn Route.points(self) -> List<Point> { [anchor] + @bends.map(bend => bend.corner) }

// Where the rope comes from, just before bend number `index`.
fn Route.point_before(self, index: Size) -> Point {
  if index == 0 { anchor } else { @bends[index - 1].corner }
}

// What the basket swings from.
pub fn Route.pivot(self) -> Point { @point_before(@bends.size) }

// How much rope it takes to reach the pivot.
pub fn Route.length(self) -> F64 {
  var length = 0.0
  for index, bend in @bends { length += (bend.corner - @point_before(index)).length() }
  length
}

// Follows the basket through a short, straight move.
pub fn Route.follow(edit self, from: Point, to: Point, rocks: [Rock]) {
  while @has_left_last_corner(to) { _ = @bends.pop() }
  while first_corner_swept(@pivot(), from, to, rocks) is some(bend) { @bends.push(bend) }
}

fn Route.has_left_last_corner(self, basket: Point) -> Bool {
  last = @bends.last() else return false
  previous = @point_before(@bends.size - 1)
  (last.corner - previous).cross(basket - previous) * last.turn < 0.0
}

// As the basket moves, the rope below the pivot sweeps a thin triangle.
fn first_corner_swept(pivot: Point, from: Point, to: Point, rocks: [Rock]) -> Bend? {
  turn = (from - pivot).cross(to - pivot).sign()
  var first: Bend? = none
  for rock in rocks {
    for corner in rock.corners {
      ray = corner - pivot
      is_swept = (from - pivot).cross(ray) * turn >= 0.0
        and ray.cross(to - pivot) * turn > 0.0
        and (to - from).cross(corner - from) * turn > 0.0

      // A corner that the rope has just lifted off is in the triangle too, but its rock is behind.
      if not is_swept or ray.cross(rock.center - pivot) * turn <= 0.0 { continue }
      if first is some(found) and ray.cross(found.corner - pivot) * turn <= 0.0 { continue }
      first = Bend { corner, turn }
    }
  }

  first
}

// Frees the rope from its last corner, and returns the place just above that corner where a basket
// that's hauled over it arrives. Returns none if the rope is straight.
pub fn Route.lift_over_corner(edit self) -> Point? {
  bend = try @bends.pop()
  upward = (@pivot() - bend.corner).normalize() else panic("the rope bends twice at one corner")
  outward = point(-upward.y, upward.x) * bend.turn
  bend.corner + (upward + outward) * lip_gap
}
