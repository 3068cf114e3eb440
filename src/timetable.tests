// What a timetable expects, warns of and counts. Its marks for healing are in healing.tests.
import ./circuit { Action, Hour }
import ./clock { tick_at }
import ./helpers { answer_to, even_grove, eventful_notebook, on_day_5, type_line }
import ./woods { Woods }

test "a timetable allows for the plan's own digs and drinks" {
  var circuit = Circuit.new(:player)
  circuit.add(:balsa, :drink, 8)
  circuit.add(:dragon, :drink, 10)
  circuit.add(:dragon, :dig, 11)
  circuit.add(:dragon, :drink, 16)
  expect timetable(eventful_notebook(), 3, circuit) == """
      08:00  Balsa   expect 60 drops
      10:00  Dragon  look for a hole, though you know of none
      11:00  Dragon  dig until 15:00
      16:00  Dragon  expect 10 drops
      18:00  home
    """
}

test "a timetable warns of a needless dig, and ends when the player gets home" {
  var circuit = Circuit.new(:player)
  circuit.add(:acacia, :dig, 8)
  expect timetable(eventful_notebook(), 3, circuit) == """
      08:00  Acacia  dig until 12:00, though there's a hole already
      13:00  home
    """
}

// The player has found that the rival drank from Fig at these hours, on days 2, 3 and so on.
fn fig_timetable(rival_hours: [Hour], action: Action, start: Hour) -> Text {
  var woods = Woods.new(even_grove()), day = 2
  woods.visit(:player, :fig, :dig, tick_at(:player, 1, 12))
  for hour in rival_hours {
    woods.visit(:rival, :fig, :drink, tick_at(:rival, day, hour))
    woods.visit(:player, :fig, :drink, tick_at(:player, day, 15))
    day += 1
  }

  var circuit = Circuit.new(:player)
  circuit.add(:fig, action, start)
  timetable(Notebook.of(woods, :player), day, circuit)
}

test "a warning takes the latest time before the stop, and the latest day with that time" {
  expect fig_timetable([10, 10, 9], :drink, 12) == """
      12:00  Fig     expect 80 drops
                     only 15 if the rival comes at 10:30, as on day 3
      15:00  home
    """
  expect fig_timetable([12, 12, 13], :drink, 12) == """
      12:00  Fig     expect 80 drops
                     just ahead if the rival comes at 12:30, as on day 3
      15:00  home
    """
}

test "there's no warning from four days ago, or under a dig" {
  expect not fig_timetable([each(11, 12), 14, 14, 14], :drink, 12).contains("rival")
  expect not fig_timetable([8, 9, 13], :dig, 9).contains("rival")
}

test "there's no warning of a visit after which the hole would be full again" {
  var woods = Woods.new(even_grove()), circuit = Circuit.new(:player)
  woods.visit(:player, :dragon, :dig, tick_at(:player, 1, 11))
  woods.visit(:rival, :dragon, :drink, tick_at(:rival, 2, 7))
  woods.visit(:player, :dragon, :drink, tick_at(:player, 2, 8))
  circuit.add(:dragon, :drink, 16)
  expect timetable(Notebook.of(woods, :player), 3, circuit) == """
      16:00  Dragon  expect 80 drops
      18:00  home
    """
}

test "a repeat is a drink at the tree and time of yesterday's drink, or of its dig's end" {
  (tree, action, start, day, is_counted) = each(
    (Tree.balsa, Action.drink, 10, 3, true),
    (Tree.acacia, Action.drink, 11, 2, true),   // Yesterday's dig ended then.
    (Tree.acacia, Action.drink, 7, 2, false),   // It only began then.
    (Tree.dragon, Action.drink, 16, 3, false),  // There was no hole.
    (Tree.balsa, Action.dig, 10, 3, false),
    (Tree.dragon, Action.drink, 10, 3, false),
    (Tree.balsa, Action.drink, 10, 4, false),
  )
  expect is_repeat(eventful_notebook(), day, Stop { tree, action, start }) == is_counted
}

test "a timetable warns of the rival's recent visits" {
  var session = on_day_5()
  expect answer_to(edit session, "plan") == """
      07:00  Acacia  expect 24 drops
      09:00  Balsa   expect 100 drops
                     only 5 if the rival comes at 08:30, as on day 4
      11:00  Dragon  expect 90 drops
                     only 5 if the rival comes at 10:30, as on day 4
      13:00  Fig     expect 100 drops
                     only 5 if the rival comes at 12:30, as on day 4
      15:00  Ebony   expect 48 drops
                     only 22 if the rival comes at 09:30, as on day 3
      17:00  home
      You repeat 5 of yesterday's visits. The rival may have noticed.
    """
  expect answer_to(edit session, "d at 11, d at 13, b at 15") == """
      11:00  Dragon  expect 90 drops
                     only 5 if the rival comes at 10:30, as on day 4
      13:00  Dragon  expect 20 drops
                     just ahead if the rival comes at 13:30, as on day 2
      15:00  Balsa   expect 100 drops
                     only 65 if the rival comes at 08:30, as on day 4
                     just ahead if the rival comes at 15:30, as on day 2
      18:00  home
      You repeat 1 of yesterday's visits. The rival may have noticed.
    """
}

test "a timetable forgets the days that are no longer recent" {
  var session = on_day_5()
  for line in ["rest", "go", "go"] { _ = type_line(edit session, line) }
  expect answer_to(edit session, "d at 14") == """
      14:00  Dragon  expect 90 drops, if it hasn't healed
                     only 35 if the rival comes at 10:30, as on day 4
      16:00  home
    """
}
