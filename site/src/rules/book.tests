import ./example

test "trips are tried every quarter of an hour, up to and including the latest" {
  terms = Terms { minutes: 45, fare: 100, earliest: 480, latest: 525 }
  expect terms.absences().map(absence => absence.leaves) == [480, 495, 510, 525]
}

test "a day with no customers is left out" {
  book = example.shop()
  var kind = copy book.kinds[0]
  kind.days.push(Day { id: 9, name: "Blank" })
  expect book.outlook(kind) == book.outlook(book.kinds[0])
}

test "a book reads back as it was saved" {
  expect json.try_decode<Book>(json.encode(example.shop())) == example.shop()
}

test "a file whose ids clash is given new ones" {
  text = json.encode(example.shop()).replace(`"id":2,`, `"id":1,`)
  expect read(text) == example.shop()
}
