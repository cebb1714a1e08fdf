// One basket's way down a cliff, from the gatherer to the helper.
import ./bees { Swarm }
import ./cliffs { Cliff }
import ./helper { Verdict }
import ./honey { Grams, Honey }
import ./rig { Grip, Rig }
import ./units { Point, point }

const start = point(0.0, 4.0)

// A blow up to this speed, in meters a second, is only a touch.
const gentle_speed = 0.5

// A harder one spills this many grams, times its speed squared.
const spill_rate = 100.0

pub data Bump { place: Point, tick: Int, speed: F64, grams: Grams }

// Where the basket was after a tick, and what the rope was doing.
pub data Waypoint { place: Point, grip: Grip }

pub type Status = under_way | accepted | emptied

pub type Delivery {
  pub readonly cliff: Cliff,
  pub readonly rig: Rig = Rig(start),
  pub readonly honey: Honey = Honey(),
  pub readonly bumps: List<Bump> = [],
  pub readonly path: List<Waypoint> = [Waypoint { place: start, grip: rig.braked }],
  pub readonly swarm: Swarm = Swarm(),
  pub readonly ticks: Int = 0,
  pub readonly status: Status = :under_way,
}
  // Once it's over, delivered and spilled honey add up to the starting load.
  claim if @status is not :under_way { @honey.delivered + @honey.spilled() == 5000 }

  // Honey is delivered only by a basket that the helper took, which was near and slow.
  claim (@honey.delivered > 0) == (@status is :accepted)
  claim if @status is :accepted {
    helper.is_near_and_slow(@cliff.helper.hands(), @rig.position, @rig.velocity)
  }

  // All that's blamed on bumps was spilled by blows that were more than a touch.
  claim @honey.spilled_by_bumps == @bumps.sum(bump => bump.grams)
  claim every bump in @bumps { bump.speed > 0.5 }

  // Nothing is blamed on bees until one has come.
  claim if @swarm.count() == 0 { @honey.spilled_by_bees == 0 }

  // Bees come no faster than one in 2 s, and no slower than one in 8 s.
  claim @ticks <= @swarm.scent <= 4 * @ticks and @swarm.count() == @swarm.scent / 240

  // They never rush the player: it takes them at least 100 s to spill a whole load.
  claim 2 * @honey.spilled_by_bees <= (@ticks / 30) * (@ticks / 30 + 1)

  // The path has the start and every tick since, and ends at the basket.
  claim @path.size == @ticks + 1 and @ticks >= 0 and identical(@path[@ticks].place, @rig.position)

pub fn Delivery.new(cliff: Cliff) -> Delivery { Delivery { cliff } }

pub fn Delivery.seconds(self) -> F64 { units.to_seconds(@ticks) }

// The grip that the last tick was played with. Before the first, it's braked.
pub fn Delivery.last_grip(self) -> Grip { @path[@ticks].grip }

// The screen shows this value, and the next tick blows with it.
pub fn Delivery.wind_speed(self) -> F64 { @cliff.wind.speed_at(@seconds()) }

pub fn Delivery.verdict(self) -> Verdict { @cliff.helper.judge(@rig.position, @rig.velocity) }

// What the physics makes of the next tick, given only the keys, the wind that's shown and the rock.
// It returns the rig and its hardest blow.
fn Delivery.physics(self, grip: Grip) -> (Rig, F64) {
  var moved = @rig
  blow = moved.tick(grip, @wind_speed(), @cliff.rocks)
  (moved, blow)
}

// A blow spills 100 g times its speed squared, or all that's left.
spec fn is_spill(grams: Int, speed: F64, carried: Int) -> Bool {
  (100.0 * speed * speed).round().to_int(0, 1_000_000_000) is some(due)
    and grams == min(due, carried)
}

pub fn Delivery.tick(edit self, grip: Grip) {
  spec was = old self
  spec is_running = was.status is :under_way
  spec physics = was.physics(grip)

  // Nothing but the physics moves the basket.
  claim if is_running { identical(@rig, physics.0) and @ticks == was.ticks + 1 }
  claim identical(@cliff, was.cliff)

  // Every blow of more than 0.5 m/s is a bump, and nothing else is.
  claim if is_running and physics.1 > 0.5 {
    @bumps.last() is some(bump)
      and identical(@bumps, was.bumps + [bump])
      and identical((bump.place, bump.tick, bump.speed), (@rig.position, @ticks, physics.1))
      and is_spill(bump.grams, bump.speed, was.honey.carried)
  } else {
    identical(@bumps, was.bumps)
  }

  // Bees come four times as fast while the rope is still, and each spills 2 g every second.
  claim if is_running {
    @swarm.scent == was.swarm.scent + if @rig.is_rope_still() { 4 } else { 1 }
  }

  claim @honey.spilled_by_bees
    == if is_running and @ticks % 30 == 0 {
      min(was.honey.spilled_by_bees + 2 * @swarm.count(), 5000 - @honey.spilled_by_bumps)
    } else {
      was.honey.spilled_by_bees
    }

  // The path keeps each place, key and setting of the slow rope, and its past never changes.
  claim if is_running {
    identical(@path, was.path + [Waypoint { place: @rig.position, grip }])
  }

  // The helper never lets a basket go by that they could take, and an empty one ends the delivery.
  claim if @status is :under_way {
    @honey.carried > 0
      and not helper.is_near_and_slow(@cliff.helper.hands(), @rig.position, @rig.velocity)
  }

  // A basket that was played from the top still has been.
  claim if is_earned(was) { is_earned(self) }

  // What has been weighed can't change.
  claim if old @status is not :under_way { identical(self, old self) }

  if @status is not :under_way { return }
  wind = @wind_speed()
  @ticks += 1
  impact = @rig.tick(grip, wind, @cliff.rocks)
  @path.push(Waypoint { place: @rig.position, grip })
  if impact > gentle_speed {
    grams = @honey.spill_by_bump(grams_spilled_at(impact))
    @bumps.push(Bump { place: @rig.position, tick: @ticks, speed: impact, grams })
  }

  @swarm.tick(@rig.is_rope_still())
  if @ticks % units.ticks_per_second == 0 { @honey.spill_by_bees(@swarm.drips()) }

  if @honey.carried == 0 {
    @status = :emptied
  } else if @verdict() is :taken {
    @honey.hand_over()
    @status = :accepted
  }
}

// For claims, which can't call a function that edits.
pub fn Delivery.after(self, grip: Grip) -> Delivery {
  var next = copy self
  next.tick(grip)
  next
}

// What the keys in a path make of a fresh basket. It's none if they go on after the delivery's end.
pub spec fn played(cliff: Cliff, path: [Waypoint]) -> Delivery? {
  claim if result is some(end) { end.ticks == path.size - 1 and identical(end.cliff, cliff) }

  last = try path.last()
  if path.size == 1 { return Delivery(cliff) }
  before = try played(cliff, path[..path.size - 1])
  if before.status is :under_way and before.after(last.grip) returns next { return next }

  none
}

// Its own keys, played from the top of its cliff, give this very delivery.
pub spec fn is_earned(delivery: Delivery) -> Bool {
  identical(played(delivery.cliff, delivery.path), some(delivery))
}

// Each earlier moment of a delivery was played too, and was under way.
pub proof fn passes_through(cliff: Cliff, path: [Waypoint], size: Int) {
  require played(cliff, path) is not none and 1 <= size < path.size
  claim played(cliff, path[..size]) is some(moment) and moment.status is :under_way

  if size < path.size - 1 { passes_through(cliff, path[..path.size - 1], size) }
}

fn grams_spilled_at(speed: F64) -> Size {
  (spill_rate * speed * speed).round().to_int(0, 1_000_000_000)
    else panic("the basket's speed ran away")
}
