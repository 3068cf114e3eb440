import ./circuit { Action }
import ./clock { tick_at }
import ./grove { Flow, Grove }
import ./helpers { even_grove, eventful_notebook }
import ./woods { Woods }

test "the evening tells each finding, and what it gives away" {
  expect evening(eventful_notebook(), 1) == """
    How day 1 went:
      11:00  Acacia  Your hole is dug, and begins to fill.
    """
  expect evening(eventful_notebook(), 2) == """
    How day 2 went:
      07:00  Acacia  80 drops, untouched since your last visit.
      08:00  Acacia  10 drops, untouched since your last visit.
      10:00  Balsa   The rival's hole! 55 drops, so it was here at 16:30 yesterday.
      12:00  Cedar   The rival has dug here! 80 drops, a full hole.
      14:00  Balsa   Only 5 of 40 drops! The rival drank at 13:30.
      16:00  Dragon  No hole.
    """
  expect evening(eventful_notebook(), 3) == "You doze in your nest all day."
}

test "a clue from the day before yesterday names its day" {
  var woods = Woods.new(Grove { ..even_grove(), ebony_cedar: Flow { rate: 2, capacity: 64 } })
  woods.visit(:player, :ebony, :dig, tick_at(:player, 1, 11))
  woods.visit(:rival, :ebony, :drink, tick_at(:rival, 2, 15))
  woods.visit(:player, :ebony, :drink, tick_at(:player, 4, 7))
  expect evening(Notebook.of(woods, :player), 4) == """
    How day 4 went:
      07:00  Ebony   Only 62 of 64 drops! The rival drank at 15:30 on day 2.
    """
}

test "every time that the rival could come is dated rightly, from any later day" {
  for day in 1..=8 {
    for hour in 7..=17 {
      then = tick_at(:rival, day, hour)
      time = "{hour.zero_pad(2)}:30"
      for today in day..=8 {
        suffix = if today == day {
          ""
        } else if today == day + 1 {
          " yesterday"
        } else {
          " on day {day}"
        }

        for now in tick_at(:player, today, 7)..=tick_at(:player, today, 17) {
          if now > then { expect moment(then, now) == "at {time}{suffix}" }
        }
      }
    }
  }
}

test "a hole that the player found healed is forgotten, so the next one there is the rival's" {
  var woods = Woods.new(even_grove())
  woods.visit(:player, :fig, :dig, tick_at(:player, 1, 12))
  woods.visit(:player, :fig, :drink, tick_at(:player, 4, 8))
  woods.visit(:player, :fig, :drink, tick_at(:player, 4, 9))
  woods.visit(:rival, :fig, :dig, tick_at(:rival, 4, 12))
  woods.visit(:player, :fig, :drink, tick_at(:player, 4, 14))
  expect evening(Notebook.of(woods, :player), 4) == """
    How day 4 went:
      08:00  Fig     No hole. It has healed over.
      09:00  Fig     No hole.
      14:00  Fig     The rival's hole! 15 drops, so it was here at 12:30.
    """
}

test "a clue says that the rival drank only if it can't have dug a new hole" {
  (action, hour, told) = each(
    (Action.drink, 11, "Only 35 of 80 drops! The rival drank at 11:30."),
    (Action.dig, 11, "Only 35 of 80 drops! The rival drank at 11:30."),
    (Action.dig, 12, "Only 25 of 80 drops! The rival was here at 12:30."),
  )

  var woods = Woods.new(even_grove())
  woods.visit(:player, :fig, :dig, tick_at(:player, 1, 12))
  woods.visit(:rival, :fig, action, tick_at(:rival, 3, hour))
  woods.visit(:player, :fig, :drink, tick_at(:player, 3, 15))
  expect finding(Notebook.of(woods, :player), 1) == told
}
