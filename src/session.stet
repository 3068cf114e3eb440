// The conversation with the player: each line that's typed gets a reply.
import random
import ./charts
import ./circuit { Circuit }
import ./clock { Day }
import ./commands
import ./duel { Duel }
import ./evening { evening }
import ./grove { Grove }
import ./morning { map, morning, notes }
import ./prompts { help, prompt }
import ./replay { replay }
import ./timetable { timetable }

const no_plan = "You have no plan yet."

// `plan` is what `go` would follow.
pub type Session { duel: Duel, plan: Circuit? = none, has_quit: Bool = false }

pub fn Session.new(seed: u32) -> Session {
  var rng = random.new(seed)
  Session { duel: Duel.new(Grove.grow(edit rng), seed) }
}

// Returns the day that's being planned, or none if the duel is over.
pub fn Session.today(self) -> Day? {
  if @has_quit { none } else { @duel.today() }
}

pub fn Session.opening(self) -> Text uses nothing {
  paragraphs(["WHO DRANK MY SAP", help(), morning(@duel.notebook(:player), 1), prompt(@plan)])
}

// It uses no port, so that its result, which `keeps_rival_hidden` covers, is all that it can tell.
pub fn Session.reply(edit self, day: Day, line: Str) -> Text uses nothing {
  // A line that's refused changes nothing, and only `go` moves the duel on.
  claim commands.parse(line) returns _ or identical(self, old self)
  claim commands.parse(line) returns :go or identical(@duel, old @duel)

  // `plan` and `track` change nothing either.
  claim if commands.parse(line) returns :show_plan | :track(_) { identical(self, old self) }

  // No line changes the past, the grove or the seed, as swapping the duel for another would.
  claim @duel.woods.continues(old @duel.woods) and @duel.seed == old @duel.seed

  answer = @answer(day, line)
  paragraphs([answer, if @today() is none { "" } else { prompt(@plan) }])
}

fn Session.answer(edit self, day: Day, line: Str) -> Text {
  command = commands.parse(line) catch mistake { return mistake.message() }
  match command {
    :plan(circuit) => {
      @plan = circuit
      timetable(@duel.notebook(:player), day, circuit)
    }
    :show_plan => {
      circuit = @plan else return no_plan
      timetable(@duel.notebook(:player), day, circuit)
    }
    :go => @go(day)
    :track(some(tree)) => charts.chart(@duel.notebook(:player), tree, day)
    :track(none) => charts.summary(@duel.notebook(:player), day)
    :map => map(@duel.woods.grove)
    :notes => notes(@duel.notebook(:player))
    :help => help()
    :quit => {
      @has_quit = true
      ""
    }
    :blank => ""
  }
}

fn Session.go(edit self, day: Day) -> Text {
  circuit = @plan else return no_plan
  @duel.play_day(circuit)
  @plan = circuit.repeated()

  notebook = @duel.notebook(:player)
  report = evening(notebook, day)
  tomorrow = @duel.today() else return report
  "{report}\n\n{morning(notebook, tomorrow)}"
}

// The player learns about the rival only from holes that it visits. Two duels that look alike give
// the same reply to any line on any day, and still look alike, unless the player's own visits go
// differently. They may have any seeds, and the rival may have gone anywhere. Only the proof runs
// this.
pub fn keeps_rival_hidden(take a: Session, take b: Session, day: Day, line: Str) -> Bool
    fails nothing {
  claim result

  if not a.looks_like(b) { return true }
  if a.opening() != b.opening() or a.today() != b.today() { return false }

  one = a.reply(day, line)
  other = b.reply(day, line)
  if a.duel.notebook(:player) != b.duel.notebook(:player) { return true }
  one == other and a.looks_like(b)
}

// Compares all that the player is meant to know.
fn Session.looks_like(self, other: Session) -> Bool {
  @duel.notebook(:player) == other.duel.notebook(:player)
    and @duel.days_played == other.duel.days_played
    and @plan == other.plan
    and @has_quit == other.has_quit
}

pub fn Session.closing(self) -> Text { paragraphs([replay(@duel)]) }

// Puts a blank line before each part that isn't empty.
fn paragraphs(parts: [Text]) -> Text {
  parts.filter(part => not part.is_empty()).map(part => "\n{part}").join("\n")
}
