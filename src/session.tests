import ./helpers { Wish, circuit_from, even_grove }

fn Session.type_line(edit self, line: Str) -> Text {
  @reply(@today() else panic("the duel is over"), line)
}

test "go needs a plan, and then repeats it with drinks for digs" {
  var session = Session.new(1)
  expect session.type_line("go").contains("You have no plan yet.") and session.today() == 1
  expect session.type_line("dig a dig b").contains("Your plan: dig acacia at 7, dig balsa at 12")
  expect session.type_line("go").contains("Your plan: acacia at 7, balsa at 12")
  expect session.today() == 2
}

test "a line that isn't a new plan keeps the plan and the day" {
  var session = Session.new(1)
  _ = session.type_line("dig fig")
  reply = session.type_line(each("", "map", "notes", "help", "oak", "dig c dig g"))
  expect reply.contains("Your plan: dig fig at 8") and session.today() == 1
}

// The two rivals have different whims, so they take different routes through the same grove.
test "the player is told nothing about where the rival went, but by meals" (
  seeds: (u32, u32),
  days: [List<Wish>; 8],
) {
  var one = Session { duel: Duel.new(even_grove(), seeds.0) }
  var other = Session { duel: Duel.new(even_grove(), seeds.1) }
  for wishes in days {
    plan = screens.typed_form(circuit_from(:player, wishes))
    for line in [plan, "map", "go", "notes"] {
      replies = (one.type_line(line), other.type_line(line))
      if one.duel.notebook(:player) != other.duel.notebook(:player) { return }
      expect replies.0 == replies.1
    }
  }
}
