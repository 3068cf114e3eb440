test "a circuit may use the whole day, and no more" {
  var circuit = Circuit.new(:player)
  circuit.add(:acacia, :dig, 7)
  circuit.add(:balsa, :dig, 12)
  expect circuit.arrival(Marmoset.player.nest) == 18
  expect circuit.add(:dragon, :drink, 17) fails :too_late(:dragon, 19)
  expect circuit.stops.size == 2
}

test "each marmoset sets out from its own nest" {
  var mine = Circuit.new(:player), theirs = Circuit.new(:rival)
  expect mine.add(:cedar, :drink, 8) fails :too_early(:cedar, 9)
  theirs.add(:cedar, :drink, 7)
  expect mine.arrival(Marmoset.player.nest) == 6 and theirs.arrival(Marmoset.rival.nest) == 9
}

test "a marmoset may wait, but can't go back in time" {
  var circuit = Circuit.new(:player)
  circuit.add(:dragon, :drink, 15)
  expect circuit.add(:dragon, :drink, 15) fails :too_early(:dragon, 16)
  circuit.add(:dragon, :drink, 16)
}
