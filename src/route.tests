// Its nose has two corners, at (3, 4) and (3, 5).
const overhang = Rock([(-9.0, 4.0), (3.0, 4.0), (3.0, 5.0), (-9.0, 7.0)])

// Carries the basket in straight lines through these places, in `moves` moves each.
fn route_through(places: [(F64, F64)], moves: Int) -> Route {
  var route = Route(), basket = point(0.0, 2.0)
  for (x, y) in places {
    start = basket
    for move in 1..=moves {
      next = start.mix(point(x, y), F64(move) / F64(moves))
      route.follow(basket, next, [overhang])
      basket = next
    }
  }

  route
}

test "the rope bends over each corner in turn" {
  route = route_through([(6.0, 2.0), (6.0, 9.0), (0.0, 9.0)], each(1, 7, 100))
  expect route.points() == [anchor, point(3.0, 4.0), point(3.0, 5.0)]
  expect route.pivot() == point(3.0, 5.0) and route.length() == 6.0
}

// A small rock whose tip is at (x, y). It lies away from x = 0, which is where the rope comes from.
fn spur(x: F64, y: F64) -> Rock {
  back = x + 0.2 * x.sign()
  if x > 0.0 {
    Rock([(x, y), (back, y - 0.02), (back, y + 0.02)])
  } else {
    Rock([(x, y), (back, y + 0.02), (back, y - 0.02)])
  }
}

test "one move that sweeps two corners catches the one that the rope meets first" {
  // The basket goes either way, at full size and with the corners a hand's width from the pivot.
  side = each(-1.0, 1.0)
  size = each(1.0, 0.1)
  near = point(0.5 * side, 4.0) * size
  far = point(2.0 * side, 7.0) * size
  spurs = [spur(near.x, near.y), spur(far.x, far.y)]

  var route = Route()
  route.follow(point(0.0, 10.0), point(6.0 * side, 10.0), each(copy spurs[..], spurs.reversed()))
  expect route.points() == [anchor, near, far]
}

test "it comes free again when the basket swings back out" {
  route = route_through([(6.0, 2.0), (6.0, 9.0), (0.0, 9.0), (9.0, 9.0)], each(1, 7, 100))
  expect route.points() == [anchor] and route.length() == 0.0
}

test "it passes a corner that's farther away than the basket" {
  expect route_through([(3.5, 2.0), (1.0, 3.5)], 50).points() == [anchor]
}

test "a basket that's hauled over a corner arrives clear of the rock" {
  var route = route_through([(6.0, 2.0), (6.0, 9.0), (0.0, 9.0)], 50)
  for _ in 0..2 {
    place = route.lift_over_corner() else panic("the rope was straight")
    expect overhang.depth_at(place) < 0.0
  }

  expect route.lift_over_corner() is none
}
