// How healing shows in the timetable, the evening report, the notes and the replay.
import ./circuit { Action }
import ./clock { tick_at }
import ./evening { evening }
import ./helpers { after_days, answer_to, even_grove, type_line }
import ./notebook { Notebook }
import ./session { Session }
import ./woods { Woods }

// Acacia's hole was finished at 11:00 on day 1, and the rival doesn't go there.
fn on_day_3() -> Session { after_days(2, ["dig a", "rest"]) }

test "a drink exactly two days later is in time" {
  var session = on_day_3()
  expect answer_to(edit session, "a at 11") == "  11:00  Acacia  expect 28 drops\n  13:00  home"
  expect answer_to(edit session, "go")
    == "How day 3 went:\n  11:00  Acacia  28 drops. It's full, so no telling who came."
}

test "a drink an hour too late finds the hole healed, and the player then knows of none" {
  var session = on_day_3()
  expect answer_to(edit session, "a at 12")
    == "  12:00  Acacia  expect 28 drops, if it hasn't healed\n  14:00  home"
  report = type_line(edit session, "go")
  expect report.starts_with("\nHow day 3 went:\n  12:00  Acacia  No hole. It has healed over.\n\n")
  expect report.contains("\n  Acacia  day 3 12:00, no hole\n")

  expect answer_to(edit session, "plan")
    == "  12:00  Acacia  look for a hole, though you know of none\n  14:00  home"
  expect answer_to(edit session, "go") == "How day 4 went:\n  12:00  Acacia  No hole."

  _ = type_line(edit session, "quit")
  closing = session.closing()
  expect closing.lines().filter(line => line.contains(" A- ")).map(line => copy line[..9])
    == ["Day 3 you", "Day 4 you"]
  expect closing.contains("You drank 0 drops")
}

test "a plan's drink keeps the hole open only if it's in time" {
  var session = on_day_3()
  expect answer_to(edit session, "a at 11, a at 14") == """
      11:00  Acacia  expect 28 drops
      14:00  Acacia  expect 6 drops
      16:00  home
    """
  expect answer_to(edit session, "a at 12, a at 14") == """
      12:00  Acacia  expect 28 drops, if it hasn't healed
      14:00  Acacia  expect 4 drops, if it hasn't healed
      16:00  home
    """
  expect answer_to(edit session, "a at 12, dig a") == """
      12:00  Acacia  expect 28 drops, if it hasn't healed
      13:00  Acacia  dig until 17:00, in case it has healed
      18:00  home
    """
}

test "a dig goes by its end, and the new hole starts empty" {
  var session = on_day_3()
  expect answer_to(edit session, "dig a at 7")
    == "  07:00  Acacia  dig until 11:00, though there's a hole already\n  12:00  home"
  expect answer_to(edit session, "dig a at 8, a at 14") == """
      08:00  Acacia  dig until 12:00, in case it has healed
      14:00  Acacia  expect 4 drops
      16:00  home
    """
  expect answer_to(edit session, "go") == """
    How day 3 went:
      12:00  Acacia  Your hole is dug, and begins to fill.
      14:00  Acacia  4 drops, untouched since your last visit.
    """
}

test "the rival's drinks keep the player's hole open" {
  var session = after_days(2, ["dig a dig b", "rest", "rest", "rest"])
  expect answer_to(edit session, "b at 9")
    .starts_with("  09:00  Balsa   expect 100 drops, if it hasn't healed\n")

  report = type_line(edit session, "go")
  expect report.contains("Only 65 of 100 drops! The rival was here at 14:30 yesterday.")
  expect report.contains("You've drunk 65 drops.")
}

test "a hole that the player found healed is forgotten, so the next one there is the rival's" {
  var woods = Woods.new(even_grove())
  woods.visit(:player, :fig, :dig, tick_at(:player, 1, 12))
  woods.visit(:player, :fig, :drink, tick_at(:player, 4, 8))
  woods.visit(:player, :fig, :drink, tick_at(:player, 4, 9))
  woods.visit(:rival, :fig, :dig, tick_at(:rival, 4, 12))
  woods.visit(:player, :fig, :drink, tick_at(:player, 4, 14))
  expect evening(Notebook.of(woods, :player), 4) == """
    How day 4 went:
      08:00  Fig     No hole. It has healed over.
      09:00  Fig     No hole.
      14:00  Fig     The rival's hole! 15 drops, so it was here at 12:30.
    """
}

test "a clue says that the rival drank only if it can't have dug a new hole" {
  (action, hour, told) = each(
    (Action.drink, 11, "Only 35 of 80 drops! The rival drank at 11:30."),
    (Action.dig, 11, "Only 35 of 80 drops! The rival drank at 11:30."),
    (Action.dig, 12, "Only 25 of 80 drops! The rival was here at 12:30."),
  )

  var woods = Woods.new(even_grove())
  woods.visit(:player, :fig, :dig, tick_at(:player, 1, 12))
  woods.visit(:rival, :fig, action, tick_at(:rival, 3, hour))
  woods.visit(:player, :fig, :drink, tick_at(:player, 3, 15))
  expect evening(Notebook.of(woods, :player), 3) == "How day 3 went:\n  15:00  Fig     {told}"
}

test "the rival's holes heal too" {
  session = after_days(1, ["rest", "rest", "rest"])
  expect session.closing().lines().filter(line => line.starts_with("      rival")) == [
    "      rival    C~~dig~~~~~~~~~~~~~~~~~       B~~dig~~~~~~~~~~~~~~~~~          0",
    "      rival          F~~dig~~~~~~~~~~~~~~~~~       D-          B90           90",
    "      rival    D~~dig~~~~~~~~~~~~~~~~~       B90   B10   B10         C-     110",
  ]
}
