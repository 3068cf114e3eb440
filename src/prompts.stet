// Tells the player what can be typed: the help, and the prompt that ends each reply.
import ./circuit { Action, Circuit, dawn, dusk }
import ./clock { hour_text, last_day }
import ./tracks { recent_days }
import ./woods { days_to_heal }

pub fn help() -> Text {
  """
    You and a rival marmoset share seven trees, and never see each other. Whoever
    drinks more sap in {last_day} days wins.

    Each day you plan a circuit, from your nest at {hour_text(dawn)} and home by {hour_text(dusk)}.
    A branch takes 1 hour, a drink {Action.drink.hours} hour, and digging a tree's hole {Action.dig.hours} hours.
    A hole fills at its tree's rate, in daylight only. Either of you can empty it.
    Left alone for more than {days_to_heal} days, a hole heals over and its sap is lost.

    You move on the hour, and the rival on the half hour. A small meal tells you
    when it came, so try to get there just ahead of it. It's doing the same to you.

      dig acacia, dig balsa   plan a circuit: dig these trees, in this order
      dig e f at 13 d         first letters will do. A tree by itself is a drink,
                              and "at" waits for that hour
      rest                    plan to stay in your nest
      plan                    see your plan's timetable again
      go                      follow your plan
      track balsa             chart when the rival came to a tree, day by day
      track                   sum up the last {recent_days} days, for all the trees
      map, notes, help, quit
    """
}

pub fn prompt(plan: read Circuit?) -> Text {
  circuit = plan else return "Type a circuit, such as: dig acacia, dig balsa"
  "Your plan: {typed_form(circuit)}\nType go, or another circuit."
}

// Returns a line that would plan this circuit.
pub fn typed_form(circuit: Circuit) -> Text {
  if circuit.stops.is_empty() { return "rest" }

  stops = circuit.stops.map(stop => {
    "{if stop.action is :dig { "dig " } else { "" }}{stop.tree.name} at {stop.start}"
  })

  stops.join(", ")
}
