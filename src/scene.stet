// The picture of a delivery that's under way.
import math { tau }
import ./basket
import ./delivery { Delivery }
import ./helper
import ./palette
import ./picture { Picture }
import ./rig { Rig }
import ./scenery
import ./units { Point, point }

const forecast_ticks = 45
const splash_seconds = 1.2

// A bump leaves a stain if there's rock within this many meters, so none hangs in mid-air.
const stain_reach = 0.5

pub fn of(
  delivery: Delivery,
  columns: Size,
  rows: Size,
  look: basket.Look,
  ghost: Point? = none,
) -> Picture {
  var picture = scenery.sky(columns, rows)
  draw_wind(edit picture, delivery)
  draw_forecast(edit picture, delivery)
  draw_reach(edit picture, delivery)
  scenery.draw_cliff(edit picture, delivery.cliff)
  scenery.draw_helper(edit picture, delivery.cliff.helper)
  if ghost is some(place) { basket.draw_ghost(edit picture, place) }
  draw_spills(edit picture, delivery)
  draw_bees(edit picture, delivery)
  draw_rope(edit picture, delivery.rig)
  basket.draw(edit picture, delivery.rig.position, delivery.honey, look)
  picture.point_out(delivery.rig.position, palette.honey)
  picture
}

// The steps of the R2 sequence: one over the plastic number, and one over its square.
const scatter_stride = point(0.7549, 0.5698)

// A place in a square from 0 to 1. Successive indexes are spread evenly, with no pattern that the
// eye sees.
fn scatter(index: Int) -> Point {
  (scatter_stride * F64(index)).map(part => part.floor_mod(1.0))
}

// Streaks move with the air, and are longer when it's faster.
fn draw_wind(edit picture: Picture, delivery: Delivery) {
  speed = delivery.wind_speed()
  if speed == 0.0 { return }
  drift = delivery.cliff.wind.drift_at(delivery.seconds())
  for streak in 0..26 {
    spot = scatter(streak)
    x = (spot.x * 30.0 + drift).floor_mod(30.0) - 15.0
    head = point(x, spot.y * 22.0 - 2.0)
    picture.line(head - point(speed * 0.15, 0.0), head, palette.wind)
  }
}

// A dotted line shows where the basket would go next if the rope were braked.
fn draw_forecast(edit picture: Picture, delivery: Delivery) {
  var future = copy delivery
  for tick in 1..=forecast_ticks {
    future.tick(rig.braked)
    if tick % 5 == 0 { picture.dot(future.rig.position, palette.faint) }
  }
}

fn draw_spills(edit picture: Picture, delivery: Delivery) {
  for bump in delivery.bumps {
    if delivery.cliff.rocks.any(stone => stone.depth_at(bump.place) > -stain_reach) {
      (x, y) = picture.pixel_at(bump.place)
      picture.paint(x, y, palette.wax)
    }

    age = units.to_seconds(delivery.ticks - bump.tick)
    if age > splash_seconds { continue }
    for drop in 0..3 + bump.grams / 60 {
      spot = scatter(drop)
      thrown = point(spot.x * 6.0 - 3.0, spot.y * -5.0)
      picture.letter(bump.place + thrown * age + fall(age), '•', palette.honey)
    }
  }

  // The bees knock off a drip each second.
  if delivery.swarm.count() > 0 {
    age = units.to_seconds(delivery.ticks % units.ticks_per_second)
    picture.letter(
      delivery.rig.position - delivery.rig.velocity * (age / 2.0) + fall(age),
      '·',
      palette.honey,
    )
  }
}

fn fall(seconds: F64) -> Point { point(0.0, rig.gravity * seconds * seconds / 2.0) }

// Each bee circles the basket, and the next one can be seen on its way from the hive.
fn draw_bees(edit picture: Picture, delivery: Delivery) {
  for bee in 0..=delivery.swarm.count() {
    is_on_its_way = bee == delivery.swarm.count()
    along = if is_on_its_way { delivery.swarm.approach() } else { 1.0 }
    spot = scatter(bee)
    turn = delivery.seconds() * (2.0 + 2.0 * spot.y) + F64(bee)
    circling = point(turn.cos(), (turn * 1.3).sin()) * (1.3 + spot.x)
    picture.letter(scenery.hive.mix(delivery.rig.position, along) + circling, '*', palette.bee)
  }
}

fn draw_reach(edit picture: Picture, delivery: Delivery) {
  color = if delivery.verdict() is :too_fast { palette.bad } else { palette.good }
  for spoke in 0..16 {
    edge = point((tau * F64(spoke) / 16.0).cos(), (tau * F64(spoke) / 16.0).sin()) * helper.reach
    picture.dot(delivery.cliff.helper.hands() + edge, color)
  }
}

// Slack shows as a wave in the rope below the pivot.
fn draw_rope(edit picture: Picture, hanging: Rig) {
  points = hanging.route.points()
  for index in 1..points.size { picture.line(points[index - 1], points[index], palette.rope) }

  pivot = hanging.route.pivot()
  sideways = (hanging.position - pivot).perpendicular().normalize_or_zero()
  var previous = pivot
  for piece in 1..=16 {
    along = F64(piece) / 16.0
    next = pivot.mix(hanging.position, along)
      + sideways * (hanging.slack() * along * (along * 1.5 * tau).sin())
    picture.line(previous, next, palette.rope)
    previous = next
  }
}
