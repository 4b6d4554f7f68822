import ./screen { Cell }

test "a terminal shows each letter in the style that it was given" (styles: List<Style>) {
  var row = Row(), expected = List<Cell>()
  for style in styles {
    row.add("", Style { ink: :red })
    row.append(Row.of("añ", style))
    expected.append([Cell { letter: 'a', style }, Cell { letter: 'ñ', style }])
  }

  expect screen.cells(row.text(in_color: true)) == expected
}
