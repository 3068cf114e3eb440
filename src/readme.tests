// Plays the days that README.md shows. Its first fenced block is from the opening, and each other
// has a typed line and the start of the reply.
import ./helpers { type_line }
import ./session { Session }

const readme: [u8] = embed "../README.md"

test "the README's first days run as shown" {
  var blocks = List<Text>()
  for index, part in readme.utf8_lossy().split_text("```\n").list() {
    if index % 2 == 1 { blocks.push(part) }
  }

  var session = Session.new(2)
  expect session.opening().contains(blocks[0])
  for block in blocks[1..] {
    (typed, some(shown)) = block.cut('\n') else panic("a block ends with a newline")
    expect "{type_line(edit session, typed.trim_prefix("> "))}\n".starts_with(shown)
  }

  expect session.today() == 3
}
