// Bees follow the scent of an open basket, and find it sooner while the gatherer waits.
import ./units { ticks_per_second }

// A bee comes every 8 seconds while the rope is moving, and every 2 while it's still.
const scent_per_bee = 8 * ticks_per_second
const waiting_scent = 4

const grams_per_bee_second = 2

pub type Swarm { pub readonly scent: Size = 0 }

pub fn Swarm.new() -> Swarm { Swarm {} }

pub fn Swarm.count(self) -> Size { @scent / scent_per_bee }

// How much of the way the next bee has come, from 0 to 1.
pub fn Swarm.approach(self) -> F64 { F64(@scent % scent_per_bee) / F64(scent_per_bee) }

pub fn Swarm.tick(edit self, is_waiting: Bool) {
  @scent += if is_waiting { waiting_scent } else { 1 }
}

// What the bees knock off the comb in a second.
pub fn Swarm.drips(self) -> Size { @count() * grams_per_bee_second }
