import ./circuit { Hour }
import ./helpers { even_grove }
import ./woods { Woods }

// The player digs Dragon on day 1, and then drinks there at these hours. The rival comes at 14:30.
fn habits_after(hours: [Hour]) -> Habits {
  var woods = Woods.new(even_grove())
  woods.visit(:player, :dragon, :dig, tick_at(:player, 1, 11))
  for index, hour in hours {
    woods.visit(:player, :dragon, :drink, tick_at(:player, index + 2, hour))
    woods.visit(:rival, :dragon, :drink, tick_at(:rival, index + 2, 14))
  }

  Habits.learn(Notebook.of(woods, :rival), hours.size + 2)
}

fn Habits.at_dragon(self, hour: Hour) -> F64 { @chance(:dragon, tick_at(:player, 1, hour)) }

test "a small meal suggests a habit, and repeating it makes it surer" {
  expect habits_after([]).at_dragon(10) < 0.2
  expect 0.8 < habits_after([10]).at_dragon(10) < habits_after([10, 10, 10]).at_dragon(10)
}

test "the hours while the sap gathered are ruled out, and earlier ones aren't" {
  expect habits_after([10]).at_dragon(12) < habits_after([]).at_dragon(12) / 4.0
  expect habits_after([10]).at_dragon(8) == habits_after([]).at_dragon(8)
}

test "a new habit outweighs an old one" {
  habits = habits_after([12, 12, 12, 9, 9])
  expect habits.at_dragon(9) > 0.8 and habits.at_dragon(12) < 0.25
}

test "the player isn't expected when it couldn't be there" {
  habits = habits_after([])
  expect habits.at_dragon(6) == 0.0 and habits.at_dragon(17) == 0.0
  expect habits.chance(:dragon, tick_at(:rival, 1, 10)) == 0.0
  expect habits.chance(:cedar, tick_at(:player, 1, 8)) == 0.0
}
