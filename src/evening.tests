// What the evening report says of each meal, full holes included. For healing, see healing.tests.
import ./clock { tick_at }
import ./grove { Flow, Grove }
import ./helpers { after_days, answer_to, even_grove, eventful_notebook, type_line }
import ./session { Session }
import ./woods { Woods }

test "the evening tells each finding, and what it gives away" {
  expect evening(eventful_notebook(), 1) == """
    How day 1 went:
      11:00  Acacia  Your hole is dug, and begins to fill.
    """
  expect evening(eventful_notebook(), 2) == """
    How day 2 went:
      07:00  Acacia  80 drops, untouched since your last visit.
      08:00  Acacia  10 drops, untouched since your last visit.
      10:00  Balsa   The rival's hole! 55 drops, so it was here at 16:30 yesterday.
      12:00  Cedar   The rival has dug here! 80 drops, a full hole.
      14:00  Balsa   Only 5 of 40 drops! The rival drank at 13:30.
      16:00  Dragon  No hole.
    """
  expect evening(eventful_notebook(), 3) == "You doze in your nest all day."
}

test "a clue from the day before yesterday names its day" {
  var woods = Woods.new(Grove { ..even_grove(), ebony_cedar: Flow { rate: 2, capacity: 64 } })
  woods.visit(:player, :ebony, :dig, tick_at(:player, 1, 11))
  woods.visit(:rival, :ebony, :drink, tick_at(:rival, 2, 15))
  woods.visit(:player, :ebony, :drink, tick_at(:player, 4, 7))
  expect evening(Notebook.of(woods, :player), 4) == """
    How day 4 went:
      07:00  Ebony   Only 62 of 64 drops! The rival drank at 15:30 on day 2.
    """
}

test "every time that the rival could come is dated rightly, from any later day" {
  for day in 1..=8 {
    for hour in 7..=17 {
      then = tick_at(:rival, day, hour)
      time = "{hour.zero_pad(2)}:30"
      for today in day..=8 {
        suffix = if today == day {
          ""
        } else if today == day + 1 {
          " yesterday"
        } else {
          " on day {day}"
        }

        for now in tick_at(:player, today, 7)..=tick_at(:player, today, 17) {
          if now > then { expect moment(then, now) == "at {time}{suffix}" }
        }
      }
    }
  }
}

// Plays a day with each plan, and returns the last line of the last evening's report.
fn last_report(plans: [Str]) -> Text {
  var session = after_days(2, plans[..plans.size - 1])
  _ = type_line(edit session, plans[plans.size - 1])
  answer_to(edit session, "go").cut_last('\n').1 else panic("the player stayed home")
}

test "no sap gathers at night" {
  expect last_report(["dig a at 13", "a at 7"])
    == "  07:00  Acacia  4 drops, untouched since your last visit."
}

test "a drink that starts as its dig ends finds nothing yet" {
  var session = Session.new(2)
  expect answer_to(edit session, "dig a a") == """
      07:00  Acacia  dig until 11:00
      11:00  Acacia  expect 0 drops
      13:00  home
    """
  expect answer_to(edit session, "go") == """
    How day 1 went:
      11:00  Acacia  Your hole is dug, and begins to fill.
      11:00  Acacia  0 drops, untouched since your last visit.
    """
  expect type_line(edit session, "plan").contains("\nYour plan: acacia at 7, acacia at 11\n")
}

test "a dig ends in a drink from a hole that the player didn't know of" {
  expect last_report(["rest", "dig d"])
    == "  11:00  Dragon  The rival's hole! 35 drops, so it was here at 07:30."
  expect after_days(2, ["rest", "dig d"]).closing().contains("Day 2 you   D~~dig~~~~~~~~~~~~~~35* ")
}

test "the rival comes just ahead once, and leaves one drop" {
  var session = after_days(159, ["dig a", "a at 13", "a at 13"])
  _ = type_line(edit session, "a at 13")
  expect answer_to(edit session, "go")
    == "How day 4 went:\n  13:00  Acacia  Only 1 of 16 drops! The rival drank at 12:30."

  _ = type_line(edit session, "quit")
  expect session.closing().contains("\nThe rival drank 748 drops, and came just ahead 1 time.\n")
}

// Acacia takes 14 hours to fill.
test "a full hole is untouched if its sap has been gathering since the player emptied it" {
  expect last_report(["dig a", "a at 13"])
    == "  13:00  Acacia  28 drops, untouched since your last visit."
  expect last_report(["dig a", "a at 14"])
    == "  14:00  Acacia  28 drops. It's full, so no telling who came."
}

// The rival can be at Acacia only from 09:30 to 15:30.
test "a full hole is untouched if the rival couldn't get there before its sap began to gather" {
  expect last_report(["dig a", "a at 16", "rest", "a at 11"])
    == "  11:00  Acacia  28 drops, untouched since your last visit."
  expect last_report(["dig a", "a at 16", "rest", "a at 12"])
    == "  12:00  Acacia  28 drops. It's full, so no telling who came."
}

test "a full hole after more than two days shows that the rival came, but dates no visit" {
  var session = after_days(2, ["dig a dig b", "rest", "rest"])
  _ = type_line(edit session, "b at 14")
  expect answer_to(edit session, "go") == """
    How day 4 went:
      14:00  Balsa   100 drops. It's full, but the rival has been here since you.
    """
  expect answer_to(edit session, "notes").lines()[2] == "  Balsa   day 4 14:00"
  expect not answer_to(edit session, "track b").contains("X")
  expect session.closing().contains("You found out 0 of the rival's")
}
