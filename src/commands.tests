import ./helpers { Wish, circuit_from }
import ./prompts

// Returns the stops that a line plans, or what the player is told is wrong with it.
fn outcome(line: Str) -> Text {
  command = parse(line) catch mistake { return mistake.message() }
  :plan(circuit) = command else return "not a plan"
  circuit.stops.map(stop => "{stop.action.name} {stop.tree.name} {stop.start}").join(", ")
}

expect parse("  GO ") == :go and parse("") == :blank and parse("?") == :help
expect parse("rest") == :plan(Circuit.new(:player))

expect outcome("dig acacia, dig balsa") == "dig acacia 7, dig balsa 12"
expect outcome("a b d g") == "drink acacia 7, drink balsa 9, drink dragon 11, drink guava 14"
expect outcome("dig e f") == "dig ebony 7, drink fig 12"
expect outcome("Drink Fig at 09:00,d 13 d") == "drink fig 9, drink dragon 13, drink dragon 14"

expect outcome("gu") == "drink guava 9" and outcome("g at 9") == "drink guava 9"
expect outcome("drink g") == "drink guava 9" and outcome("dig g") == "dig guava 9"
expect outcome("g f") == "drink guava 9, drink fig 11" and parse("track g") == :track(:guava)

expect outcome("oak") == "\"oak\" isn't a tree. Type help to see how to plan a circuit."
expect outcome("a dig") == "Say which tree, as in \"dig fig\"."
expect outcome("fig at") == "Say at what hour, as in \"fig at 14\"."
expect outcome("fig at 9:30").starts_with("\"9:30\" won't do. You move on the hour")
expect outcome("fig at -9").contains("won't do") and outcome("fig 24").contains("won't do")
expect outcome("fig 99999999999999999999").contains("won't do")
expect outcome("fig at 7") == "You can't be at Fig before 08:00."

expect outcome("dig a dig b d")
  == "That doesn't fit in the day: after Dragon you'd be 1 hour late home."

expect outcome("a 16 g 17") == "That doesn't fit in the day: you can't reach Guava before dusk."

test "a refusal names the earliest hour only if the stop would fit then" {
  expect outcome("a at 13, b at 9") == "You can't be at Balsa before 15:00."
  expect outcome("a at 15, b at 9")
    == "That doesn't fit in the day: after Balsa you'd be 2 hours late home."
  expect outcome("a at 13, dig b at 9")
    == "That doesn't fit in the day: after Balsa you'd be 3 hours late home."
}

expect parse("track balsa") == :track(:balsa) and parse(" TRACK, Dr") == :track(:dragon)
expect parse("track") == :track(none)
expect outcome("track oak") == outcome("oak") and outcome("track dig").contains("isn't a tree")
expect outcome("track b f") == "Track one tree at a time."
expect outcome("track oak,elm") == "Track one tree at a time."

test "any circuit can be typed" (wishes: List<Wish>) {
  circuit = circuit_from(:player, wishes)
  line =
    circuit.stops.map(stop => "{stop.action.name} {stop.tree.title} at {stop.start}").join(", ")
  expect parse(if line.is_empty() { "rest" } else { line }) == :plan(circuit)
}

test "a stop that's too early is refused with advice that holds" (wishes: List<Wish>) {
  stops = circuit_from(:player, wishes).stops
  for count in 0..=stops.size {
    var before = Circuit.new(:player), line = ""
    for stop in stops[..count] {
      before.add(stop.tree, stop.action, stop.start)
      line.add("{stop.action.name} {stop.tree.name} at {stop.start}, ")
    }

    for tree in Tree.all {
      for action in Action.all {
        next = "{line}{action.name} {tree.name}"
        soonest = before.arrival(tree.place)
        retried = outcome("{next} at {soonest}")
        is_accepted = retried.ends_with("{action.name} {tree.name} {soonest}")
        advice: Text = if soonest >= 18 {
          "That doesn't fit in the day: you can't reach {tree.title} before dusk."
        } else if is_accepted {
          "You can't be at {tree.title} before {soonest.zero_pad(2)}:00."
        } else {
          retried
        }

        for hour in 0..soonest { expect outcome("{next} at {hour}") == advice }
      }
    }
  }
}

// The commands are read from the help, so that a new one is covered too.
test "a command that's cut short is never taken for a new plan" {
  names = prompts.help().replace(",", " ").words().filter(word => outcome(word) == "not a plan")
  expect ["plan", "go", "track", "map", "notes", "help", "quit"].all(name => names.has(name))

  for name in names {
    for size in 1..name.size {
      for line in [copy name[..size], " {name[..size].upper_ascii()}, "] {
        is_plan = (parse(line) is :plan(_)) catch _ { false }
        expect not is_plan
      }
    }
  }
}

test "no line causes a panic, or gets control characters echoed" (line: Text) {
  expect not outcome(line).char_list().any(c => c.is_unsafe_to_print())
}
