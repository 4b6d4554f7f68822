fn overheard(arrivals: [Count], pace: Count) -> List<Text> {
  var driver = Driver(), car = Sedan(), heard = List<Text>()
  for day in road.play(arrivals, pace) {
    before = car
    car = before.after(day)
    heard.push(driver.remark(before, car))
  }

  heard
}

test "he goes from cheerful to pleading, and starts afresh in the next jam" {
  expect overheard([1, 20, 4, 4, 4, 1, 8], 7) == [
    `"Havana by lunch!"`,
    `"Five minutes, tops."`,
    `"The horn is no use."`,
    `"A peso each to go."`,
    `"Not the wipers!"`,
    `"She starts!"`,
    `"After you, señora."`,
  ]
}

test "he never says the same thing two days running, however long the jam" {
  heard = overheard(List.filled(60, Count(1)), each(0, 1))
  for at in 1..heard.size { expect heard[at] != heard[at - 1] }
}

test "every remark fits the margin" {
  for remark in remarks(each(Mood.all)) { expect remark.char_count() <= 19 }
}
