import random
import ./circuit { Hour }
import ./clock { tick_at }
import ./grove { Flow, Marmoset, Place }
import ./helpers { even_grove }
import ./woods { Woods }

// Two days in which the player comes upon every kind of finding.
fn eventful_notebook() -> Notebook {
  var woods = Woods.new(even_grove())
  woods.visit(:player, :acacia, :dig, tick_at(:player, 1, 11))
  woods.visit(:rival, :cedar, :dig, tick_at(:rival, 1, 11))
  woods.visit(:rival, :balsa, :dig, tick_at(:rival, 1, 16))
  woods.visit(:player, :acacia, :drink, tick_at(:player, 2, 7))
  woods.visit(:player, :acacia, :drink, tick_at(:player, 2, 8))
  woods.visit(:player, :balsa, :drink, tick_at(:player, 2, 10))
  woods.visit(:player, :cedar, :drink, tick_at(:player, 2, 12))
  woods.visit(:rival, :balsa, :drink, tick_at(:rival, 2, 13))
  woods.visit(:player, :balsa, :drink, tick_at(:player, 2, 14))
  woods.visit(:player, :dragon, :drink, tick_at(:player, 2, 16))
  Notebook.of(woods, :player)
}

test "the evening tells each finding, and what it gives away" {
  expect evening(eventful_notebook(), 1) == """
    How day 1 went:
      11:00  Acacia  Your hole is dug, and begins to fill.
    """
  expect evening(eventful_notebook(), 2) == """
    How day 2 went:
      07:00  Acacia  80 drops, untouched since your last visit.
      08:00  Acacia  10 drops, untouched since your last visit.
      10:00  Balsa   The rival's hole! 55 drops, so it was here at 16:30 yesterday.
      12:00  Cedar   The rival has dug here! 80 drops, a full hole.
      14:00  Balsa   Only 5 of 40 drops! The rival drank at 13:30.
      16:00  Dragon  No hole.
    """
  expect evening(eventful_notebook(), 3) == "You doze in your nest all day."
}

test "a timetable allows for the plan's own digs and drinks" {
  var circuit = Circuit.new(:player)
  circuit.add(:balsa, :drink, 8)
  circuit.add(:dragon, :drink, 10)
  circuit.add(:dragon, :dig, 11)
  circuit.add(:dragon, :drink, 16)
  expect timetable(eventful_notebook(), 3, circuit) == """
      08:00  Balsa   expect 60 drops
      10:00  Dragon  look for a hole, though you know of none
      11:00  Dragon  dig until 15:00
      16:00  Dragon  expect 10 drops
      18:00  home
    """
}

// The player has found that the rival drank from Fig at these hours, on days 2, 3 and so on.
fn fig_timetable(rival_hours: [Hour], action: Action, start: Hour) -> Text {
  var woods = Woods.new(even_grove()), day = 2
  woods.visit(:player, :fig, :dig, tick_at(:player, 1, 12))
  for hour in rival_hours {
    woods.visit(:rival, :fig, :drink, tick_at(:rival, day, hour))
    woods.visit(:player, :fig, :drink, tick_at(:player, day, 15))
    day += 1
  }

  var circuit = Circuit.new(:player)
  circuit.add(:fig, action, start)
  timetable(Notebook.of(woods, :player), day, circuit)
}

test "a warning takes the latest time before the stop, and the latest day with that time" {
  expect fig_timetable([10, 10, 9], :drink, 12) == """
      12:00  Fig     expect 80 drops
                     only 15 if the rival comes at 10:30, as on day 3
      15:00  home
    """
  expect fig_timetable([12, 12, 13], :drink, 12) == """
      12:00  Fig     expect 80 drops
                     just ahead if the rival comes at 12:30, as on day 3
      15:00  home
    """
}

test "there's no warning from four days ago, or under a dig" {
  expect not fig_timetable([each(11, 12), 14, 14, 14], :drink, 12).contains("rival")
  expect not fig_timetable([8, 9, 13], :dig, 9).contains("rival")
}

test "there's no warning of a visit after which the hole would be full again" {
  var woods = Woods.new(even_grove()), circuit = Circuit.new(:player)
  woods.visit(:player, :dragon, :dig, tick_at(:player, 1, 11))
  woods.visit(:rival, :dragon, :drink, tick_at(:rival, 2, 7))
  woods.visit(:player, :dragon, :drink, tick_at(:player, 2, 8))
  circuit.add(:dragon, :drink, 16)
  expect timetable(Notebook.of(woods, :player), 3, circuit) == """
      16:00  Dragon  expect 80 drops
      18:00  home
    """
}

test "a repeat is a drink at the tree and time of yesterday's drink, or of its dig's end" {
  (tree, action, start, day, is_counted) = each(
    (Tree.balsa, Action.drink, 10, 3, true),
    (Tree.acacia, Action.drink, 11, 2, true),   // Yesterday's dig ended then.
    (Tree.acacia, Action.drink, 7, 2, false),   // It only began then.
    (Tree.dragon, Action.drink, 16, 3, false),  // There was no hole.
    (Tree.balsa, Action.dig, 10, 3, false),
    (Tree.dragon, Action.drink, 10, 3, false),
    (Tree.balsa, Action.drink, 10, 4, false),
  )
  expect is_repeat(eventful_notebook(), day, Stop { tree, action, start }) == is_counted
}

test "the notes have each tree's last visit, and the rival's" {
  expect notes(eventful_notebook()).lines() == [
    "  Tree    Your last visit       The rival's latest known visits",
    "  Acacia  day 2 08:00",
    "  Balsa   day 2 14:00           day 1 16:30, day 2 13:30",
    "  Cedar   day 2 12:00",
    "  Dragon  day 2 16:00, no hole",
    "  Ebony   never",
    "  Fig     never",
    "  Guava   never",
  ]
}

test "the map has each tree's own numbers under its name" {
  grove = Grove {
    acacia_guava: Flow { rate: 1, capacity: 16 },
    ebony_cedar: Flow { rate: 3, capacity: 54 },
    balsa_fig: Flow { rate: 5, capacity: 160 },
    dragon: Flow { rate: 6, capacity: 192 },
  }

  expect map(grove).lines() == [
    "    Acacia --------- Balsa --------- Cedar",
    "  2/h, max 16    10/h, max 160    6/h, max 54",
    "       |               |               |",
    "   YOUR NEST ------ Dragon ------ RIVAL'S NEST",
    "       |         12/h, max 192         |",
    "       |               |               |",
    "     Ebony ---------- Fig ---------- Guava",
    "  6/h, max 54    10/h, max 160    2/h, max 16",
  ]
}

// Finds a name on the map as a person would. Each place is 3 lines tall and 16 columns wide.
fn place_on(drawn: Str, name: Str) -> Place {
  for index, line in drawn.lines() {
    if line.find_bytes(name) is some(column) {
      return Place { row: index / 3, column: column / 16 }
    }
  }

  panic("{name} isn't on the map")
}

test "the map draws each tree and nest where it is" {
  drawn = map(even_grove())
  expect Tree.all.all(tree => place_on(drawn, tree.title) == tree.place)
  expect place_on(drawn, "YOUR NEST") == Marmoset.player.nest
  expect place_on(drawn, "RIVAL'S NEST") == Marmoset.rival.nest
}

test "the map's numbers are what a hole gives after an hour, and after days" (seed: u32) {
  var rng = random.new(seed)
  grove = Grove.grow(edit rng)
  drawn = map(grove)
  for tree in Tree.all {
    var woods = Woods.new(grove)
    woods.visit(:player, tree, :dig, tick_at(:player, 1, 13))
    woods.visit(:player, tree, :drink, tick_at(:player, 1, 14))
    woods.visit(:player, tree, :drink, tick_at(:player, 3, 14))

    place = place_on(drawn, tree.title)
    label = drawn.lines()[3 * place.row + 1][16 * place.column..].first_bytes(16).trim()
    expect label == "{woods.visits[1].drops()}/h, max {woods.visits[2].drops()}"
  }
}

test "the notes have the rival's three latest visits, oldest first" {
  var woods = Woods.new(even_grove())
  woods.visit(:player, :fig, :dig, tick_at(:player, 1, 12))
  for day in 2..=6 {
    woods.visit(:rival, :fig, :drink, tick_at(:rival, day, 7 + day))
    woods.visit(:player, :fig, :drink, tick_at(:player, day, 15))
  }

  expect notes(Notebook.of(woods, :player)).lines()[6]
    == "  Fig     day 6 15:00      day 4 11:30, day 5 12:30, day 6 13:30"
}

test "a clue from the day before yesterday names its day" {
  var woods = Woods.new(Grove { ..even_grove(), ebony_cedar: Flow { rate: 2, capacity: 64 } })
  woods.visit(:player, :ebony, :dig, tick_at(:player, 1, 11))
  woods.visit(:rival, :ebony, :drink, tick_at(:rival, 2, 15))
  woods.visit(:player, :ebony, :drink, tick_at(:player, 4, 7))
  expect evening(Notebook.of(woods, :player), 4) == """
    How day 4 went:
      07:00  Ebony   Only 62 of 64 drops! The rival drank at 15:30 on day 2.
    """
}

test "every time that the rival could come is dated rightly, from any later day" {
  for day in 1..=8 {
    for hour in 7..=17 {
      then = tick_at(:rival, day, hour)
      time = "{hour.zero_pad(2)}:30"
      expect date(then) == "day {day} {time}"

      for today in day..=8 {
        suffix = if today == day {
          ""
        } else if today == day + 1 {
          " yesterday"
        } else {
          " on day {day}"
        }

        for now in tick_at(:player, today, 7)..=tick_at(:player, today, 17) {
          if now > then { expect moment(then, now) == "at {time}{suffix}" }
        }
      }
    }
  }
}

test "the morning's heading has the drops that the player has drunk" {
  expect morning(eventful_notebook(), 3).lines()[0] == "=== Day 3 of 8. You've drunk 230 drops. ==="
}

test "a timetable warns of a needless dig, and ends when the player gets home" {
  var circuit = Circuit.new(:player)
  circuit.add(:acacia, :dig, 8)
  expect timetable(eventful_notebook(), 3, circuit) == """
      08:00  Acacia  dig until 12:00, though there's a hole already
      13:00  home
    """
}

test "the help gives the hours that a circuit has to fit" {
  expect help().contains("from your nest at 06:00 and home by 18:00.")
  expect help()
    .contains("A branch takes 1 hour, a drink 1 hour, and digging a tree's hole 4 hours.")
}

test "the help gives the rule for healing" {
  expect help()
    .contains("\nLeft alone for more than 2 days, a hole heals over and its sap is lost.")
}

test "a hole that the player found healed is forgotten, so the next one there is the rival's" {
  var woods = Woods.new(even_grove())
  woods.visit(:player, :fig, :dig, tick_at(:player, 1, 12))
  woods.visit(:player, :fig, :drink, tick_at(:player, 4, 8))
  woods.visit(:player, :fig, :drink, tick_at(:player, 4, 9))
  woods.visit(:rival, :fig, :dig, tick_at(:rival, 4, 12))
  woods.visit(:player, :fig, :drink, tick_at(:player, 4, 14))
  expect evening(Notebook.of(woods, :player), 4) == """
    How day 4 went:
      08:00  Fig     No hole. It has healed over.
      09:00  Fig     No hole.
      14:00  Fig     The rival's hole! 15 drops, so it was here at 12:30.
    """
}

test "a clue says that the rival drank only if it can't have dug a new hole" {
  (action, hour, told) = each(
    (Action.drink, 11, "Only 35 of 80 drops! The rival drank at 11:30."),
    (Action.dig, 11, "Only 35 of 80 drops! The rival drank at 11:30."),
    (Action.dig, 12, "Only 25 of 80 drops! The rival was here at 12:30."),
  )

  var woods = Woods.new(even_grove())
  woods.visit(:player, :fig, :dig, tick_at(:player, 1, 12))
  woods.visit(:rival, :fig, action, tick_at(:rival, 3, hour))
  woods.visit(:player, :fig, :drink, tick_at(:player, 3, 15))
  expect finding(Notebook.of(woods, :player), 1) == told
}
