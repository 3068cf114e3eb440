import ./helpers { even_grove }

fn Woods.findings(self) -> List<Finding> { @visits.map(visit => visit.found) }

test "a hole fills from when it's dug, up to its capacity, for whoever comes" {
  var woods = Woods.new(even_grove())
  woods.visit(:rival, :fig, :drink, tick_at(:rival, 1, 8))
  woods.visit(:player, :fig, :dig, tick_at(:player, 1, 12))
  woods.visit(:player, :fig, :drink, tick_at(:player, 1, 12))
  woods.visit(:rival, :fig, :drink, tick_at(:rival, 1, 14))
  woods.visit(:player, :fig, :drink, tick_at(:player, 1, 15))
  woods.visit(:player, :fig, :drink, tick_at(:player, 3, 12))
  expect woods.findings() == [:no_hole, :new_hole, :sap(0), :sap(25), :sap(5), :sap(80)]
}

test "digging where there's a hole is only a slow way to drink" {
  var woods = Woods.new(even_grove())
  woods.visit(:player, :dragon, :dig, tick_at(:player, 1, 11))
  woods.visit(:rival, :dragon, :dig, tick_at(:rival, 1, 11))
  woods.visit(:rival, :cedar, :drink, tick_at(:rival, 1, 13))
  expect woods.findings() == [:new_hole, :sap(5), :no_hole]
}

// The woods don't mind whose turn it is, so each marmoset is tried at 11:00 and at 11:30.
test "a hole heals after more than two days alone, whoever dug it and whoever comes" {
  (digger, visitor) = (each(Marmoset.all), each(Marmoset.all))
  (action, at, found) = each(
    (Action.drink, tick_at(:player, 3, 11), Finding.sap(80)),
    (Action.drink, tick_at(:rival, 3, 11), Finding.no_hole),
    (Action.dig, tick_at(:player, 3, 11), Finding.sap(80)),
    // The dig began while the old hole was open.
    (Action.dig, tick_at(:rival, 3, 11), Finding.new_hole),
  )

  var woods = Woods.new(even_grove())
  woods.visit(digger, :fig, :dig, tick_at(:player, 1, 11))
  woods.visit(visitor, :fig, action, at)
  expect woods.findings() == [:new_hole, found]
}

test "either marmoset's drink keeps a hole open, and a new hole starts empty" {
  var woods = Woods.new(even_grove())
  woods.visit(:player, :fig, :dig, tick_at(:player, 1, 12))
  woods.visit(:rival, :fig, :drink, tick_at(:rival, 3, 11))
  woods.visit(:player, :fig, :drink, tick_at(:player, 5, 11))
  woods.visit(:rival, :fig, :drink, tick_at(:rival, 7, 11))

  // The rival's look didn't open it again.
  woods.visit(:player, :fig, :drink, tick_at(:player, 7, 12))
  woods.visit(:player, :fig, :dig, tick_at(:player, 7, 17))
  woods.visit(:rival, :fig, :drink, tick_at(:rival, 7, 17))
  expect woods.findings() == [:new_hole, :sap(80), :sap(80), :no_hole, :no_hole, :new_hole, :sap(5)]
}
