// Where each gram of one basket's honey is.

pub const full_load = 5000

pub type Grams = Int where 0 <= it <= full_load

pub type Honey {
  pub readonly carried: Grams = full_load,
  pub readonly delivered: Grams = 0,
  pub readonly spilled_by_bumps: Grams = 0,
  pub readonly spilled_by_bees: Grams = 0,
}
  // None appears, and none goes missing.
  claim @carried + @delivered + @spilled_by_bumps + @spilled_by_bees == full_load

pub fn Honey.new() -> Honey { Honey {} }

pub fn Honey.spilled(self) -> Int { @spilled_by_bumps + @spilled_by_bees }

// Honey that's delivered is still in the basket, which the helper then has. The weighing and a
// replay's last tick both show that.
pub fn Honey.in_basket(self) -> Int { @carried + @delivered }

// Returns how much was lost, which is less than `grams` if the basket runs out.
pub fn Honey.spill_by_bump(edit self, grams: Size) -> Grams {
  lost = min(grams, @carried)
  @carried -= lost
  @spilled_by_bumps += lost
  lost
}

pub fn Honey.spill_by_bees(edit self, grams: Size) {
  lost = min(grams, @carried)
  @carried -= lost
  @spilled_by_bees += lost
}

pub fn Honey.hand_over(edit self) {
  @delivered += @carried
  @carried = 0
}

test "a basket can't spill more than it holds" {
  var honey = Honey()
  expect honey.spill_by_bump(4000) == 4000
  expect honey.spill_by_bump(4000) == 1000
  honey.spill_by_bees(10)
  expect honey.carried == 0 and honey.spilled() == 5000
}
