// Compares a plan's true cost with the best plan's, as (cost + 1) / (best cost + 1). The 1 is added
// so that a cost of 0 needs no exception.

// A ratio is shown in thousandths, so this is what a best plan shows.
pub const perfect = 1000

// Rounded up.
pub fn thousandths(cost: Int, best_cost: Int) -> Int {
  require 0 <= best_cost <= cost
  claim (result - 1) * (best_cost + 1) < 1000 * (cost + 1) <= result * (best_cost + 1)

  // No plan looks better than a best one, and no other plan looks as good.
  claim result >= 1000 and (result == 1000) == (cost == best_cost)

  (perfect * (cost + 1)).ceil_div(best_cost + 1)
}
