// The evening report, which words what meals.stet reads from the player's own notebook.
import ./clock { Day, Tick, day_of, time_of_day }
import ./meals { read_visit }
import ./notebook { Notebook }
import ./wording { drops, stop_line }

// Tells what the player found on a day, and what that gives away.
pub fn evening(notebook: Notebook, day: Day) -> Text {
  var lines = List<Text>()
  for index, visit in notebook.visits {
    if day_of(visit.at) != day { continue }
    lines.push(stop_line(time_of_day(visit.at), visit.tree, finding(notebook, index)))
  }

  if lines.is_empty() { return "You doze in your nest all day." }
  "How day {day} went:\n{lines.join("\n")}"
}

fn finding(notebook: Notebook, index: Size) -> Text {
  visit = notebook.visits[index]
  meal = drops(visit.drops())
  match read_visit(notebook, index) {
    :no_hole => "No hole."
    :healed => "No hole. It has healed over."
    :new_hole => "Your hole is dug, and begins to fill."
    :untouched => "{meal}, untouched since your last visit."
    :other_drank(then, expected) =>
      "Only {visit.drops()} of {expected} drops! The rival drank {moment(then, visit.at)}."
    :other_was_here(then, expected) =>
      "Only {visit.drops()} of {expected} drops! The rival was here {moment(then, visit.at)}."
    :others_hole(then) => "The rival's hole! {meal}, so it was here {moment(then, visit.at)}."
    :full_others_hole => "The rival has dug here! {meal}, a full hole."
    :full_kept_open => "{meal}. It's full, but the rival has been here since you."
    :full_no_telling => "{meal}. It's full, so no telling who came."
  }
}

// A hole fills within 16 hours of daylight, so a clue can be as old as the day before yesterday.
fn moment(then: Tick, now: Tick) -> Text {
  match day_of(now) - day_of(then) {
    0 => "at {time_of_day(then)}"
    1 => "at {time_of_day(then)} yesterday"
    else => "at {time_of_day(then)} on day {day_of(then)}"
  }
}
