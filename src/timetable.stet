// A plan's timetable. It all comes from the player's own notebook and circuit.
import ./circuit { Action, Circuit, Stop }
import ./clock { Day, Tick, day_of, hour_text, sap_tick, ticks_per_day, time_of_day }
import ./grove { Drops, Tree }
import ./meals { sightings }
import ./notebook { Knowledge, Notebook }
import ./tracks { first_recent_day }
import ./woods { gathered, has_healed }
import ./wording { drops, stop_line }

// What the player will find at a stop if the rival stays away. `emptied` is when the player will
// last have emptied the hole, counting the plan's earlier stops.
type Prospect = no_hole | open(emptied: Tick) | may_have_healed(emptied: Tick)

// Returns a prospect for each of the circuit's stops.
fn prospects(notebook: Notebook, day: Day, circuit: Circuit) -> List<Prospect> {
  var found = List<Prospect>(), left_behind = Map<Tree, Prospect>()
  for stop in circuit.stops {
    at = sap_tick(:player, day, stop)
    before = left_behind.get(stop.tree) else Prospect.from_knowledge(notebook.knowledge(stop.tree))
    prospect = before.left_until(at)
    found.push(prospect)
    left_behind[stop.tree] = prospect.after(stop.action, at)
  }

  found
}

fn Prospect.from_knowledge(known: Knowledge) -> Prospect {
  if known is :hole(emptied) { :open(emptied) } else { :no_hole }
}

fn Prospect.left_until(self, at: Tick) -> Prospect {
  if self is :open(emptied) and has_healed(emptied, at) { :may_have_healed(emptied) } else { self }
}

// A drink can't reopen a hole, so only a dig ends the doubt about one that may have healed.
fn Prospect.after(self, action: Action, at: Tick) -> Prospect {
  match (action, self) {
    (:dig, _) | (:drink, :open(_)) => :open(at)
    (:drink, :may_have_healed(_)) => :may_have_healed(at)
    (:drink, :no_hole) => :no_hole
  }
}

// Shows what a plan would bring if the rival stayed away, or came when it has lately.
pub fn timetable(notebook: Notebook, day: Day, circuit: Circuit) -> Text {
  if circuit.stops.is_empty() { return "  You'd stay in your nest all day." }

  var lines = List<Text>()
  for index, prospect in prospects(notebook, day, circuit) {
    stop = circuit.stops[index]
    match stop.action {
      :dig => lines.push(dig_line(stop, prospect))
      :drink => lines.append(drink_lines(notebook, day, stop, prospect))
    }
  }

  lines.push("  {hour_text(circuit.arrival(circuit.who.nest))}  home")
  repeats = circuit.stops.count(stop => is_repeat(notebook, day, stop))
  if repeats > 0 {
    lines.push("  You repeat {repeats} of yesterday's visits. The rival may have noticed.")
  }

  lines.join("\n")
}

fn dig_line(dig: Stop, prospect: Prospect) -> Text {
  remark = match prospect {
    :no_hole => ""
    :open(_) => ", though there's a hole already"
    :may_have_healed(_) => ", in case it has healed"
  }

  stop_line(hour_text(dig.start), dig.tree, "dig until {hour_text(dig.end())}{remark}")
}

// Returns the drink's own line, and then its warnings.
fn drink_lines(notebook: Notebook, day: Day, drink: Stop, prospect: Prospect) -> List<Text> {
  time = hour_text(drink.start)
  (emptied, remark) = match prospect {
    :no_hole => return [stop_line(time, drink.tree, "look for a hole, though you know of none")]
    :open(emptied) => (emptied, "")
    :may_have_healed(emptied) => (emptied, ", if it hasn't healed")
  }

  expected = gathered(notebook.grove.flow(drink.tree), sap_tick(:player, day, drink) - emptied)
  line = stop_line(time, drink.tree, "expect {drops(expected)}{remark}")
  [line] + warnings(notebook, day, drink, expected)
}

fn warnings(notebook: Notebook, day: Day, drink: Stop, expected: Drops) -> List<Text> {
  at = sap_tick(:player, day, drink)
  flow = notebook.grove.flow(drink.tree)
  recent = threats(notebook, drink.tree, day)

  var lines = List<Text>()
  if recent.last_where(threat => threat.at < at) is some(robbery) {
    left = gathered(flow, at - robbery.at)
    if left < expected { lines.push(warning_line("only {left}", robbery)) }
  }

  if recent.last_where(threat => threat.at == at + 1) is some(next) {
    lines.push(warning_line("just ahead", next))
  }

  lines
}

// It lines up with the text of the stop's own line.
fn warning_line(outcome: Str, threat: Threat) -> Text {
  "{" ".repeat(17)}{outcome} if the rival comes at {time_of_day(threat.at)}, as on day {threat.seen_on}"
}

// `at` is the same time of day, but today.
data Threat { at: Tick, seen_on: Int }

// Returns the other marmoset's known visits to a tree on recent days, as times of today. They're in
// order of time, and then of day.
fn threats(notebook: Notebook, tree: Tree, today: Day) -> List<Threat> {
  recent = sightings(notebook, tree).filter(then => day_of(then) >= first_recent_day(today))
  moved = recent.map(then => {
    Threat { at: then + (today - day_of(then)) * ticks_per_day, seen_on: day_of(then) }
  })

  moved.sorted_by(threat => (threat.at, threat.seen_on))
}

// The stop is a drink where the player drank, or ended a dig, at the same time yesterday.
fn is_repeat(notebook: Notebook, day: Day, stop: Stop) -> Bool {
  yesterday = sap_tick(:player, day, stop) - ticks_per_day
  stop.action is :drink
    and notebook.visits.any(visit => visit.at == yesterday and visit.empties(stop.tree))
}
