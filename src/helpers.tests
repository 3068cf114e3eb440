// What the tests of several modules share.
import random
import ./circuit { Action, Circuit }
import ./clock { tick_at }
import ./grove { Flow, Grove, Marmoset, Tree }
import ./notebook { Notebook }
import ./session { Session }
import ./woods { Woods }

// Every hole gathers 10 drops an hour, and is full after 8 hours.
pub fn even_grove() -> Grove {
  flow = Flow { rate: 5, capacity: 80 }
  Grove { acacia_guava: flow, ebony_cedar: flow, balsa_fig: flow, dragon: flow }
}

// Returns the grove of the game with this seed.
pub fn grown_grove(seed: u32) -> Grove {
  var rng = random.new(seed)
  Grove.grow(edit rng)
}

pub type Wait = Int where 0 <= it <= 2
pub data Wish { tree: Tree, action: Action, wait: Wait }

// Makes a circuit from generated wishes, leaving out those that don't fit.
pub fn circuit_from(who: Marmoset, wishes: [Wish]) -> Circuit {
  var circuit = Circuit.new(who)
  for wish in wishes {
    circuit.add(
      wish.tree,
      wish.action,
      circuit.arrival(wish.tree.place) + wish.wait,
    ) catch :too_late(_, _) {}
  }

  circuit
}

// Two days in which the player comes upon every kind of finding.
pub fn eventful_notebook() -> Notebook {
  var woods = Woods.new(even_grove())
  woods.visit(:player, :acacia, :dig, tick_at(:player, 1, 11))
  woods.visit(:rival, :cedar, :dig, tick_at(:rival, 1, 11))
  woods.visit(:rival, :balsa, :dig, tick_at(:rival, 1, 16))
  woods.visit(:player, :acacia, :drink, tick_at(:player, 2, 7))
  woods.visit(:player, :acacia, :drink, tick_at(:player, 2, 8))
  woods.visit(:player, :balsa, :drink, tick_at(:player, 2, 10))
  woods.visit(:player, :cedar, :drink, tick_at(:player, 2, 12))
  woods.visit(:rival, :balsa, :drink, tick_at(:rival, 2, 13))
  woods.visit(:player, :balsa, :drink, tick_at(:player, 2, 14))
  woods.visit(:player, :dragon, :drink, tick_at(:player, 2, 16))
  Notebook.of(woods, :player)
}

pub fn type_line(edit session: Session, line: Str) -> Text {
  session.reply(session.today() else panic("the duel is over"), line)
}

// Returns the first paragraph of the reply, which leaves out any key and the prompt.
pub fn answer_to(edit session: Session, line: Str) -> Text {
  type_line(edit session, line).trim_prefix("\n").cut_text("\n\n").0
}

// Plays a day with each plan.
pub fn after_days(seed: u32, plans: [Str]) -> Session {
  var session = Session.new(seed)
  for line in plans {
    _ = type_line(edit session, line)
    _ = type_line(edit session, "go")
  }

  session
}

// The player makes the same round on days 3 and 4, and is robbed for it.
pub fn on_day_5() -> Session {
  after_days(2, ["dig a dig b", "dig e f d", "a b d f e", "a b d f e"])
}
