// The car's two rows on each day.
fn drive(arrivals: [Count], pace: Count) -> List<[Text; 2]> {
  var car = Sedan(), pictures = List<[Text; 2]>()
  for day in road.play(arrivals, pace) {
    car = car.after(day)
    [top, bottom] = car.draw(day)
    pictures.push([top.text(in_color: false), bottom.text(in_color: false)])
  }

  pictures
}

test "crabs settle on the hood, and are gone when he drives on" {
  expect drive([20, 4, 4, 4, 1], 7).map(picture => picture[0]) == [
    `  ___/[][]\>o<___`,
    `  ___/[][]\>#<>#<`,
    `  >#</[][]\>#<>#<`,
    `  >o</[][]\>o<>o<`,
    `  - ___/[][]\______`,
  ]
}

test "the car never carries more crabs than are waiting" {
  expect drive([1, 0, 0], 0)[2][0] == `  ___/[][]\>#<___`
}
