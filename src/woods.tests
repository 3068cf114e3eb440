import ./helpers { even_grove }

fn Woods.findings(self) -> List<Finding> { @visits.map(visit => visit.found) }

test "a hole fills from when it's dug, up to its capacity, for whoever comes" {
  var woods = Woods.new(even_grove())
  woods.visit(:rival, :fig, :drink, 5)
  woods.visit(:player, :fig, :dig, 12)
  woods.visit(:player, :fig, :drink, 12)
  woods.visit(:rival, :fig, :drink, 17)
  woods.visit(:player, :fig, :drink, 18)
  woods.visit(:player, :fig, :drink, 60)
  expect woods.findings() == [:no_hole, :new_hole, :sap(0), :sap(25), :sap(5), :sap(80)]
}

test "digging where there's a hole is only a slow way to drink" {
  var woods = Woods.new(even_grove())
  woods.visit(:player, :dragon, :dig, 10)
  woods.visit(:rival, :dragon, :dig, 11)
  woods.visit(:rival, :cedar, :drink, 15)
  expect woods.findings() == [:new_hole, :sap(5), :no_hole]
}

test "a hole heals after more than two days alone, whoever dug it and whoever comes" {
  (digger, visitor) = (each(Marmoset.all), each(Marmoset.all))
  (action, at, found) = each(
    (Action.drink, 58, Finding.sap(80)),
    (Action.drink, 59, Finding.no_hole),
    (Action.dig, 58, Finding.sap(80)),
    (Action.dig, 59, Finding.new_hole),  // The dig began while the old hole was open.
  )

  var woods = Woods.new(even_grove())
  woods.visit(digger, :fig, :dig, 10)
  woods.visit(visitor, :fig, action, at)
  expect woods.findings() == [:new_hole, found]
}

test "either marmoset's drink keeps a hole open, and a new hole starts empty" {
  var woods = Woods.new(even_grove())
  woods.visit(:player, :fig, :dig, 12)
  woods.visit(:rival, :fig, :drink, 59)
  woods.visit(:player, :fig, :drink, 106)
  woods.visit(:rival, :fig, :drink, 155)
  woods.visit(:player, :fig, :drink, 156)  // The rival's look didn't open it again.
  woods.visit(:player, :fig, :dig, 166)
  woods.visit(:rival, :fig, :drink, 167)
  expect woods.findings() == [:new_hole, :sap(80), :sap(80), :no_hole, :no_hole, :new_hole, :sap(5)]
}
