// A made-up fortnight, for trying the chart without any counts of your own.
import random
import ./migration { Migration }
import ./road { Count }

// This pace copes with every ordinary day of the sample.
pub const pace = 12

const length = 14
const weekdays: List<Text> = ["Sun", "Mon", "Tue", "Wed", "Thu", "Fri", "Sat"]
const bad_monday = 1

// Most days are quiet, but rain brings the crabs out on the first Monday. The same seed always
// gives the same days. It fails only if the backlog leaves no room for them in the total.
pub fn generate(seed: Int, backlog: Count = 0) -> Migration {
  claim if succeeds { result.arrivals.backlog == backlog }

  var rng = random.new(seed), result = Migration(backlog)
  for at in 0..length {
    arrived = if at == bad_monday { rng.between(40, 45) } else { rng.between(6, 11) }
    result.add_day("{weekdays[at % weekdays.size]} {at + 1}", arrived)
  }

  result
}
