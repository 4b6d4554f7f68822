import ./paint { Color }
import ./screen

// The car's two rows on each day.
fn drive(arrivals: [Count], pace: Count, in_color: Bool = false) -> List<[Text; 2]> {
  var car = Sedan(), pictures = List<[Text; 2]>()
  for day in road.play(road.Arrivals(arrivals), pace) {
    car = car.after(day)
    [top, bottom] = car.draw(day)
    pictures.push([top.text(in_color), bottom.text(in_color)])
  }

  pictures
}

test "crabs settle on the hood, and are gone when he drives on" {
  expect drive([20, 4, 4, 4, 1], 7).map(picture => picture[0]) == [
    `  ___/[][]\>o<___`,
    `  ___/[][]\>#<>#<`,
    `  >#</[][]\>#<>#<`,
    `  >o</[][]\>o<>o<`,
    `  - ___/[][]\______`,
  ]
}

test "the car never carries more crabs than are waiting" {
  expect drive([1, 0, 0], 0)[2][0] == `  ___/[][]\>#<___`
}

test "the car has three stops, and stays at one while it's stuck" {
  expect drive([0, 0, 0, 3, 0, 0, 0], 1).map(picture => picture[1]) == [
    "  = [=(O)=====(O)=>",
    "    = [=(O)=====(O)=>",
    "= [=(O)=====(O)=>",
    "  [=(O)=====(O)=>",
    "  [=(O)=====(O)=>",
    "  = [=(O)=====(O)=>",
    "    = [=(O)=====(O)=>",
  ]
}

fn written_in(color: Color, row: Str) -> Text {
  screen.letters(screen.cells(row).filter(cell => cell.style.ink == color))
}

test "crabs on the car are red once they've waited overnight, and yellow until then" {
  roofs = drive([2, 2, 1, 9, 0], 1, in_color: true).map(picture => picture[0])
  expect roofs.map(roof => (written_in(:red, roof), written_in(:yellow, roof)))
    == [("", ">o<"), ("", ">o<>o<"), (">#<", ">o<"), (">#<", ">o<>o<"), (">#<>#<>#<", "")]
}
