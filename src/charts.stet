// Draws the rival's tracks. It all comes from the player's own notebook.
import ./circuit { Hour, dawn, dusk }
import ./clock { Day, tick_at, time_of_day }
import ./grove { Tree }
import ./notebook { Notebook }
import ./tracks { mark }

const no_tracks = "You have no tracks yet."
const column_width = 6

// Has a row for each day before today.
pub fn chart(notebook: Notebook, tree: Tree, today: Day) -> Text {
  if today == 1 { return no_tracks }

  var lines: List<Text> = [heading(tree.title)]
  for day in 1..today {
    lines.push(row("Day {day}", hour => mark(notebook, tree, day, hour).symbol))
  }

  lines.push("\n  X the rival drank or ended a dig    . it didn't    ? no telling")
  lines.join("\n")
}

fn heading(label: Str) -> Text { row(label, hour => time_of_day(tick_at(:rival, 1, hour))) }

// Has a column for each hour at which the rival could be at any tree.
fn row(label: Str, cell: fn(Hour) -> Text) -> Text {
  var line = "  {label.pad_end(column_width)}"
  for hour in dawn + 1..dusk { line.add(cell(hour).pad_start(column_width)) }
  line
}
