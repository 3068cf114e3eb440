// The wording that several screens share.
import ./grove { Tree }

pub fn drops(count: Int) -> Text { count.with_noun("drop", "drops") }

// Returns a line of a timetable or of an evening report.
pub fn stop_line(time: Str, tree: Tree, text: Str) -> Text {
  "  {time}  {tree.title.pad_end(6)}  {text}"
}
