fn overheard(arrivals: [Count], pace: Count) -> List<Text> {
  var driver = Driver(), car = Sedan(), heard = List<Text>()
  for day in road.play(road.Arrivals(arrivals), pace) {
    before = car
    car = before.after(day)
    heard.push(driver.remark(before, car))
  }

  heard
}

test "he goes from cheerful to pleading, and starts afresh in the next jam" {
  expect overheard([1, 20, 4, 4, 4, 1, 8], 7) == [
    `"Havana by lunch!"`,
    `"Five minutes, tops."`,
    `"The horn is no use."`,
    `"A peso each to go."`,
    `"Not the wipers!"`,
    `"She starts!"`,
    `"After you, señora."`,
  ]
}

// Tells his mood from his words alone.
fn mood_behind(heard: Str) -> Mood {
  [only] = Mood.all.filter(mood => remarks(mood).any(remark => heard == "\"{remark}\"")) else {
    panic("a remark belongs to one mood")
  }

  only
}

test "his words pass through every mood of a jam, and never go back" {
  moods = overheard(List.filled(400, Count(each(1, 1000))), 0).map(heard => mood_behind(heard))
  expect moods[..11] == [
    :hopeful,
    :impatient,
    :bargaining,
    :bargaining,
    :weary,
    :weary,
    :resigned,
    :resigned,
    :resigned,
    :resigned,
    :at_peace,
  ]
  expect moods[11..].all(mood => mood is :at_peace)
}

test "he's relieved for one day after a jam of any length" {
  length = each(1..=13)
  arrivals = [Count(length + 1)] + List.filled(length + 1, Count(0))
  moods = overheard(arrivals, 1).map(heard => mood_behind(heard))
  expect moods[length..] == [:freed, :cruising]
}

test "he never says the same thing two days running, however long the jam" {
  heard = overheard(List.filled(60, Count(1)), each(0, 1))
  for at in 1..heard.size { expect heard[at] != heard[at - 1] }
}

test "he uses all of a mood's remarks before he repeats one" {
  choices = remarks(:at_peace)
  heard = overheard(List.filled(10 + choices.size, Count(1)), 0)
  expect Set.of(heard[10..]).size == choices.size
}

test "every remark fits the margin" {
  for remark in remarks(each(Mood.all)) { expect remark.char_count() <= 19 }
}
