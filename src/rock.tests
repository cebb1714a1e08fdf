fn square(left: F64) -> Rock {
  Rock([(left, 0.0), (left + 2.0, 0.0), (left + 2.0, 2.0), (left, 2.0)])
}

test "depth is measured from the nearest face" {
  expect square(0.0).depth_at(point(0.5, 1.0)) == 0.5
  expect square(0.0).depth_at(point(1.0, -3.0)) == -3.0
}

test "a move right through two rocks stops at the nearer" {
  rocks = each([square(1.0), square(5.0)], [square(5.0), square(1.0)])
  contact = first_contact(rocks, point(0.0, 1.0), point(10.0, 1.0)) else panic("it passed")
  expect contact.fraction.is_near(0.098, 1e-9) and contact.normal == point(-1.0, 0.0)
}

test "a move past a corner, along a face or away from one is free" {
  expect first_contact([square(0.0)], point(-1.0, 0.5), point(0.5, -1.0)) is none
  expect first_contact([square(0.0)], point(0.5, -clearance), point(1.5, -clearance)) is none
  expect first_contact([square(0.0)], point(0.5, -clearance), point(0.5, -1.0)) is none
}

test "a basket that rests on a face can't sink into it" {
  expect first_contact([square(0.0)], point(1.0, -clearance), point(1.0, 0.1))?.fraction == 0.0
}
