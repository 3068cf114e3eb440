import ./helpers { even_grove }

fn Woods.findings(self) -> List<Finding> { @visits.map(visit => visit.found) }

test "a hole fills from when it's dug, up to its capacity, for whoever comes" {
  var woods = Woods.new(even_grove())
  woods.visit(:rival, :fig, :drink, 5)
  woods.visit(:player, :fig, :dig, 12)
  woods.visit(:player, :fig, :drink, 12)
  woods.visit(:rival, :fig, :drink, 17)
  woods.visit(:player, :fig, :drink, 18)
  woods.visit(:player, :fig, :drink, 100)
  expect woods.findings() == [:no_hole, :new_hole, :sap(0), :sap(25), :sap(5), :sap(80)]
}

test "digging where there's a hole is only a slow way to drink" {
  var woods = Woods.new(even_grove())
  woods.visit(:player, :dragon, :dig, 10)
  woods.visit(:rival, :dragon, :dig, 11)
  woods.visit(:rival, :cedar, :drink, 15)
  expect woods.findings() == [:new_hole, :sap(5), :no_hole]
}
