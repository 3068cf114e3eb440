// Reads a line that the player typed.
import printf
import ./circuit { Action, Circuit, Misfit, dusk }
import ./clock { hour_text }
import ./grove { Tree }

pub type Command = plan(Circuit) | show_plan | go | track(Tree?) | map | notes | help | quit | blank

pub type Mistake =
  | unknown_word(Text)
  | missing_tree(after: Action)
  | missing_time
  | bad_time(Text)
  | several_tracks
  | go_or_guava
  | misfit(Misfit)

pub fn parse(line: Str) -> Command {
  words: List<Text> = line.lower_ascii().replace(",", " ").words().map(word => copy word)
  if words is ["track", ..] { return :track(parse_tracked_tree(words[1..])) }

  match words.join(" ") {
    "" => :blank
    "plan" => :show_plan
    "go" => :go
    "map" => :map
    "notes" => :notes
    "help" | "?" => :help
    "quit" => :quit
    "rest" => :plan(Circuit.new(:player))

    // This is the only start of a command that's also the start of a tree. Taken for Guava, it
    // would replace the plan of a player who meant to follow it.
    "g" => fail Mistake.go_or_guava
    else => :plan(parse_circuit(words))
  }
}

fn parse_tracked_tree(words: [Text]) -> Tree? {
  if words.size > 1 { fail Mistake.several_tracks }
  parse_tree(try words.first())
}

// Each stop is `[dig | drink] TREE [[at] HOUR]`.
fn parse_circuit(take words: List<Text>) -> Circuit {
  var circuit = Circuit.new(:player)
  words.reverse()
  while words.pop() is some(first) {
    named_action = Action.from_name(first)
    tree = parse_tree(match named_action {
      some(action) => words.pop() else fail Mistake.missing_tree(action)
      none => first
    })

    start = take_time(edit words) else circuit.arrival(tree.place)
    circuit.add(tree, named_action else :drink, start) catch misfit { fail Mistake.misfit(misfit) }
  }

  circuit
}

// No two trees begin with the same letter, so any start of a name will do.
fn parse_tree(word: Str) -> Tree {
  Tree.all.first_where(tree => tree.name.starts_with(word)) else fail Mistake.unknown_word(word)
}

// Takes a time from the end of the reversed words, if that's what comes next.
fn take_time(edit words: List<Text>) -> Int? {
  next = try words.last()
  if next == "at" { _ = words.pop() } else if not next.bytes[0].is_digit() { return none }

  word = words.pop() else fail Mistake.missing_time
  hour = word.trim_suffix(":00").parse_digits(10) else fail Mistake.bad_time(word)
  if hour > 23 { fail Mistake.bad_time(word) }
  Int(hour)
}

pub fn Mistake.message(self) -> Text {
  match self {
    :unknown_word(word) => "{quoted(word)} isn't a tree. Type help to see how to plan a circuit."
    :missing_tree(action) => "Say which tree, as in \"{action.name} fig\"."
    :missing_time => "Say at what hour, as in \"fig at 14\"."
    :bad_time(word) =>
      "{quoted(word)} won't do. You move on the hour, as in \"at 9\" or \"at 14:00\"."
    :several_tracks => "Track one tree at a time."
    :go_or_guava => "Type go to follow your plan, or guava to drink there."
    :misfit(:too_early(tree, earliest)) =>
      "You can't be at {tree.title} before {hour_text(earliest)}."
    :misfit(:out_of_reach(tree)) =>
      "That doesn't fit in the day: you can't reach {tree.title} before dusk."
    :misfit(:too_late(tree, home_at)) => "That doesn't fit in the day: after {tree.title} you'd be {(home_at - dusk).with_noun("hour", "hours")} late home."
  }
}

fn quoted(word: Str) -> Text { "\"{printf.replace_control_chars(word)}\"" }
