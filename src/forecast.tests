import ./circuit { Hour }
import ./helpers { even_grove }
import ./woods { Woods }

// The player drinks from Dragon at noon each day, and the rival has found its leavings twice.
fn forecast_for_day_4() -> Forecast {
  var woods = Woods.new(even_grove())
  woods.visit(:player, :dragon, :dig, tick_at(:player, 1, 11))
  for day in 2..=3 {
    woods.visit(:player, :dragon, :drink, tick_at(:player, day, 12))
    woods.visit(:rival, :dragon, :drink, tick_at(:rival, day, 15))
  }

  Forecast.new(Notebook.of(woods, :rival), 4)
}

fn Forecast.first_stop(self, tree: Tree, action: Action, start: Hour) -> F64 {
  @worth(Stop { tree, action, start }, none)
}

test "a drink is worth most half an hour before the other's habit" {
  forecast = forecast_for_day_4()
  just_ahead = forecast.first_stop(:dragon, :drink, 11)
  for hour in 7..=16 {
    expect hour == 11 or forecast.first_stop(:dragon, :drink, hour) < just_ahead
  }

  expect forecast.first_stop(:dragon, :drink, 12) < just_ahead / 4.0
}

test "a second drink is worth less than a first, and digging a known hole is worth nothing" {
  forecast = forecast_for_day_4()
  stop = Stop { tree: :dragon, action: :drink, start: 11 }
  expect forecast.worth(stop, tick_at(:rival, 4, 10)) < forecast.worth(stop, none) / 2.0
  expect forecast.first_stop(:dragon, :dig, 7) == 0.0
}

test "digging is worth more near home, and early in the duel" {
  notebook = Notebook.of(Woods.new(even_grove()), :rival)
  near = Forecast.new(notebook, 1).first_stop(:cedar, :dig, 9)
  expect near > Forecast.new(notebook, 1).first_stop(:balsa, :dig, 9)
  expect near > Forecast.new(notebook, 8).first_stop(:cedar, :dig, 9)
}

test "a hole is counted on until it's found healed, and then the tree is worth digging again" {
  var woods = Woods.new(even_grove())
  woods.visit(:rival, :cedar, :dig, tick_at(:rival, 1, 11))
  unaware = Forecast.new(Notebook.of(woods, :rival), 5)
  expect unaware.first_stop(:cedar, :drink, 7) > 50.0 and unaware.first_stop(:cedar, :dig, 7) == 0.0

  woods.visit(:rival, :cedar, :drink, tick_at(:rival, 4, 16))
  aware = Forecast.new(Notebook.of(woods, :rival), 5)
  expect aware.first_stop(:cedar, :drink, 7) == 0.0 and aware.first_stop(:cedar, :dig, 7) > 50.0
}

test "a tree whose hole has healed is worth as much as one that never had a hole" {
  var healed = Woods.new(even_grove()), bare = Woods.new(even_grove())
  healed.visit(:rival, :cedar, :dig, tick_at(:rival, 1, 11))
  healed.visit(:rival, :cedar, :drink, tick_at(:rival, 4, 9))
  bare.visit(:rival, :cedar, :drink, tick_at(:rival, 4, 9))

  action = each(Action.all)
  expect Forecast.new(Notebook.of(healed, :rival), 6).first_stop(:cedar, action, 9)
    == Forecast.new(Notebook.of(bare, :rival), 6).first_stop(:cedar, action, 9)
}
