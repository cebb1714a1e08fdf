// A cliff is built from convex rocks, which may overlap.
import ./units { Point, point }

// The basket is kept this far from a rock's faces, so it never lies exactly on a corner.
const clearance = 0.02

// A basket that has stopped against a face may be inside it by a rounding error.
const rounding = 1e-9

// `normal` is a unit vector that points out of the rock.
data Face { start: Point, normal: Point }

fn Face.distance_to(self, place: Point) -> F64 { (place - @start).dot(@normal) }

pub type Rock { pub readonly corners: List<Point>, pub readonly center: Point, faces: List<Face> }

// The corners go clockwise, as they're seen on the screen.
pub fn Rock.new(outline: [(F64, F64)]) -> Rock {
  require outline.size >= 3

  corners = outline.map(((x, y)) => point(x, y))
  var faces = List<Face>(), total = point(0.0, 0.0)
  for index, start in corners {
    edge = corners[(index + 1) % corners.size] - start
    normal = point(edge.y, -edge.x).normalize() else panic("a rock repeats a corner")
    faces.push(Face { start, normal })
    total += start
  }

  Rock { corners, center: total / F64(corners.size), faces }
}

// How far inside the rock `place` is. It's negative outside.
pub fn Rock.depth_at(self, place: Point) -> F64 {
  var depth = F64.infinity()
  for face in @faces { depth = min(depth, -face.distance_to(place)) }
  depth
}

// Whether a basket at `place` is up against the rock, to within a millimeter.
pub fn Rock.is_touched_at(self, place: Point) -> Bool { @depth_at(place) > -clearance - 0.001 }

// `fraction` is how much of a move was made before it met a face with this `normal`.
pub data Contact { fraction: F64, normal: Point }

// A move enters a convex shape at the last face that it crosses inward, unless by then it has
// crossed another outward.
fn Rock.contact(self, from: Point, to: Point) -> Contact? {
  var entry: Contact? = none, exit = 1.0
  for face in @faces {
    before = face.distance_to(from) - clearance
    after = face.distance_to(to) - clearance
    if before > -rounding and after > -rounding { return none }

    if before > -rounding {
      fraction = max(before, 0.0) / (before - after)
      if fraction >= (entry?.fraction else 0.0) {
        entry = Contact { fraction, normal: face.normal }
      }
    } else if after > -rounding {
      exit = min(exit, before / (before - after))
    }
  }

  if entry is some(found) and found.fraction <= exit { found } else { none }
}

// Where a straight move first meets a rock. It looks along the whole move, so that a fast basket
// can't skip through a thin lip.
pub fn first_contact(rocks: [Rock], from: Point, to: Point) -> Contact? {
  var first: Contact? = none
  for rock in rocks {
    contact = rock.contact(from, to) else continue
    if contact.fraction <= (first?.fraction else 1.0) { first = contact }
  }

  first
}
