// Follows each crab by itself until it's in the sea, past the last count if need be. It uses none
// of the program's functions.

// The days on which a crab arrives and crosses, by their positions.
pub data Trip { arrived: Int, crossed: Int }

pub fn Trip.wait(self) -> Int { @crossed - @arrived }

// The trips are in order of crossing. At a pace of 0, there are none. The backlog arrived on
// day -1.
pub fn trips(counts: [Int], backlog: Int, pace: Int) -> List<Trip> {
  var waiting = Deque<Int>(), result = List<Trip>(), today = 0
  for _ in 0..backlog { waiting.push_back(-1) }

  while today < counts.size or (pace > 0 and not waiting.is_empty()) {
    if today < counts.size {
      for _ in 0..counts[today] { waiting.push_back(today) }
    }

    for _ in 0..pace {
      arrived = waiting.pop_front() else break
      result.push(Trip { arrived, crossed: today })
    }

    today += 1
  }

  result
}
