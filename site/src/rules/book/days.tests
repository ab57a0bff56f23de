import ../example

test "only the day or kind that's named is removed, and never the last" {
  var book = example.shop()
  book.remove_kind(2)
  expect book.kinds == [example.shop().kinds[0], example.shop().kinds[2]]
  for id in [1, 3] { book.remove_kind(id) }
  expect book.kinds == [example.shop().kinds[2]]

  book.remove_day(3, 4)
  expect book.kinds[0].days.map(day => day.name) == ["Monday", "Tuesday", "Wednesday", "Friday"]
  for id in 1..=5 { book.remove_day(3, id) }
  expect book.kinds[0].days == [example.shop().kinds[2].days[4]]
}
