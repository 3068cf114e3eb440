// The conversation: what each line does to the plan and the day, and what no reply may give away.
import ./helpers { Wish, circuit_from, even_grove, type_line }

// This lets whole_duels.tests see both routes, which the program's own modules can't.
pub fn duel_of(session: Session) -> Duel { session.duel }

test "go needs a plan, and then repeats it with drinks for digs" {
  var session = Session.new(1)
  expect type_line(edit session, "go").contains("You have no plan yet.") and session.today() == 1
  expect type_line(edit session, "dig a dig b")
    .contains("Your plan: dig acacia at 7, dig balsa at 12")
  expect type_line(edit session, "go").contains("Your plan: acacia at 7, balsa at 12")
  expect session.today() == 2
}

test "plan shows the timetable of what go would follow" {
  var session = Session.new(2)
  expect type_line(edit session, "plan").starts_with("\nYou have no plan yet.\n\nType a circuit")

  typed = type_line(edit session, "dig a dig b")
  expect type_line(edit session, "PLAN") == typed

  _ = type_line(edit session, "go")
  kept = type_line(edit session, "plan")
  expect kept.contains("07:00  Acacia  expect 16 drops")
    and kept == type_line(edit session, "a b 12")

  _ = type_line(edit session, "rest")
  expect type_line(edit session, "plan").contains("You'd stay in your nest all day.")
}

test "a line that isn't a new plan keeps the plan and the day" {
  var session = Session.new(1)
  _ = type_line(edit session, "dig fig")
  line = each(
    "",
    "map",
    "notes",
    "help",
    "plan",
    "track",
    "track b",
    "track oak",
    "track b f",
    "oak",
    "dig",
    "a at",
    "a at 9:30",
    "c 7",
    "dig c dig g",
  )
  reply = type_line(edit session, line)
  expect reply.contains("Your plan: dig fig at 8") and session.today() == 1
}

test "a refusal says what's wrong, and keeps the plan" {
  (line, refusal) = each(
    ("a 16 g", "That doesn't fit in the day: after Guava you'd be 7 hours late home."),
    ("a 13 g 14", "That doesn't fit in the day: you can't reach Guava before dusk."),
    ("go go", `"go" isn't a tree. Type help to see how to plan a circuit.`),
    ("Rest A", `"rest" isn't a tree. Type help to see how to plan a circuit.`),
    ("a 9am", `"9am" won't do. You move on the hour, as in "at 9" or "at 14:00".`),
  )

  var session = Session.new(2)
  _ = type_line(edit session, "dig a")
  expect type_line(edit session, line)
    == "\n{refusal}\n\nYour plan: dig acacia at 7\nType go, or another circuit."
}

test "g by itself is refused, with or without a plan" {
  line = each("g", " G, ")
  refusal = "\nType go to follow your plan, or guava to drink there.\n\n"
  var session = Session.new(2)
  expect type_line(edit session, line) == "{refusal}Type a circuit, such as: dig acacia, dig balsa"

  _ = type_line(edit session, "dig a dig b")
  expect type_line(edit session, line)
    .starts_with("{refusal}Your plan: dig acacia at 7, dig balsa at 12\n")
}

test "the opening and the map command show the duel's own grove" (seed: u32) {
  var session = Session.new(seed)
  drawn = map(session.duel.woods.grove)
  expect session.opening().contains("=== Day 1 of 8. You've drunk 0 drops. ===\n\n{drawn}\n\n")
  expect type_line(edit session, "map")
    == "\n{drawn}\n\nType a circuit, such as: dig acacia, dig balsa"
}

// The two rivals have different whims, so they take different routes through the same grove.
test "the player is told nothing about where the rival went, but by meals" (
  seeds: (u32, u32),
  days: [List<Wish>; 8],
) {
  var one = Session { duel: Duel.new(even_grove(), seeds.0) }
  var other = Session { duel: Duel.new(even_grove(), seeds.1) }
  for wishes in days {
    plan = prompts.typed_form(circuit_from(:player, wishes))
    for line in ["plan", plan, "map", "notes", "track", "track b", "track d", "go"] {
      replies = (type_line(edit one, line), type_line(edit other, line))
      if one.duel.notebook(:player) != other.duel.notebook(:player) { return }
      expect replies.0 == replies.1
    }
  }
}
