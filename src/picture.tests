// Four meters square, at a pixel to the meter.
fn blank() -> Picture { Picture(4, 2, point(0.0, 0.0), point(4.0, 4.0)) }

fn Picture.lines(self) -> List<Text> {
  var frame = Frame.new((@columns, @rows))
  @draw(edit frame)
  frame.text().lines().map(line => "{line.trim_end()}")
}

test "pixels become half blocks" {
  var picture = blank()
  for (x, y) in [(0, 0), (1, 1), (2, 2), (2, 3)] { picture.paint(x, y, :red) }
  expect picture.lines() == ["▀▄", "  █"]
}

test "a line is made of braille dots" {
  var picture = blank()
  picture.line(point(0.25, 0.25), point(3.75, 3.75), :red)
  expect picture.lines() == ["⠑⢄", "  ⠑⢄"]
}

test "what's drawn last wins a cell" {
  var picture = blank()
  picture.paint(0, 0, :red)
  picture.letter(point(0.5, 0.5), 'x', :red)
  picture.dot(point(1.5, 0.5), :red)
  picture.paint(1, 1, :red)
  expect picture.lines()[0] == "x▄"
}

test "what's outside the picture is left out" {
  var picture = blank()
  outside = each(point(-0.1, 1.0), point(4.1, 1.0), point(1.0, -0.1), point(1.0, 1e30))
  (x, y) = picture.pixel_at(outside)
  picture.paint(x, y, :red)
  picture.dot(outside, :red)
  picture.letter(outside, 'x', :red)
  expect picture.lines().all(line => line.is_empty())
}

test "a place that's outside gets an arrow in its column or row, or else in the nearest corner" {
  var picture = blank()
  for x in [-0.1, 4.0] {
    for y in [-9.0, 1e30] { picture.point_out(point(x, y), :red) }
  }

  for place in [point(1.5, -0.1), point(2.5, 4.0), point(2.5, 0.0), point(1.5, 3.9)] {
    picture.point_out(place, :red)
  }

  expect picture.lines() == ["↖↑ ↗", "↙ ↓↘"]

  picture = blank()
  for place in [point(-0.1, 1.9), point(4.0, 2.0)] { picture.point_out(place, :red) }
  expect picture.lines() == ["←", "   →"]
}

test "a wide picture centers its area" {
  expect Picture(12, 2, point(0.0, 0.0), point(4.0, 4.0)).pixel_at(point(0.0, 0.0)) == (4, 0)
}
