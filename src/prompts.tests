import ./helpers { on_day_5, type_line }

test "the help gives the hours that a circuit has to fit" {
  expect help().contains("from your nest at 06:00 and home by 18:00.")
  expect help()
    .contains("A branch takes 1 hour, a drink 1 hour, and digging a tree's hole 4 hours.")
}

test "the help gives the rule for healing" {
  expect help()
    .contains("\nLeft alone for more than 2 days, a hole heals over and its sap is lost.")
}

test "the help fits in 80 columns" {
  var session = on_day_5()
  expect type_line(edit session, "help").lines().all(line => line.size <= 80)
}
