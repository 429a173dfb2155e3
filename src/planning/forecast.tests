import ./samples { crew_free_on, day_of_march, task }

test "work that ends on the zone's date is too late, and on the day before is in time" {
  expect not crew_free_on(1).schedule([task("skull", 3, 3)])[0].is_saved()
  expect crew_free_on(1).schedule([task("skull", 3, 4)])[0].is_saved()
}

test "a find that's too late holds up nothing, and has the days that it missed if it could start" {
  slots = crew_free_on(4).schedule([task("skull", 3, 5), task("jaw", 2, 12), task("fern", 1, 8)])
  expect slots.map(slot => slot.span)
    == [none, Span { first: day_of_march(4), last: day_of_march(5) }, none]
  expect slots.map(slot => slot.missed)
    == [Span { first: day_of_march(4), last: day_of_march(8) }, none, none]
  expect slots.map(slot => slot.is_saved()) == [false, true, false]
}

expect crew_free_on(1).schedule([]).is_empty()
