// Plans the rival's circuit. All that it's told about the duel is in its own notebook.
import random
import ./circuit { Action, Circuit, Stop, dusk }
import ./clock { Day, Tick, sap_tick }
import ./forecast { Forecast }
import ./grove { Tree, travel_hours }
import ./notebook { Notebook }

// Each day, the rival's taste for each tree varies by this much, so that it's no clockwork itself.
const whim = 0.25

// Returns the circuit that's worth most, having tried them all.
pub fn plan(notebook: Notebook, day: Day, seed: u32) -> Circuit {
  claim result.who == notebook.who

  var rng = random.stream(seed, day), tastes = [0.0; 7]
  for edit taste in tastes { taste = 1.0 + whim * (2.0 * rng.float() - 1.0) }

  var search = Search { forecast: Forecast.new(notebook, day), day, tastes, worths: Map() }
  search.best_from(Plan { circuit: Circuit.new(notebook.who), worth: 0.0 }).circuit
}

data Plan { circuit: Circuit, worth: F64 }

// `worths` remembers the forecast's answers, since many circuits share each stop.
type Search { forecast: Forecast, day: Day, tastes: [F64; 7], worths: Map<(Stop, Tick?), F64> }

// Returns the best plan that begins with this one.
fn Search.best_from(edit self, plan: Plan) -> Plan {
  claim result.circuit.who == plan.circuit.who

  var best = plan
  for tree in Tree.all {
    for action in Action.all {
      latest = dusk - action.hours - travel_hours(tree.place, plan.circuit.who.nest)
      for start in plan.circuit.arrival(tree.place)..=latest {
        gain = @gain(plan.circuit, Stop { tree, action, start })
        if gain <= 0.0 { continue }

        var circuit = plan.circuit
        circuit.add(tree, action, start) catch _ { panic("the search only tries stops that fit") }
        candidate = @best_from(Plan { circuit, worth: plan.worth + gain })
        if candidate.worth > best.worth { best = candidate }
      }
    }
  }

  best
}

fn Search.gain(edit self, circuit: Circuit, stop: Stop) -> F64 {
  earlier = circuit.last_stop_at(stop.tree).map(last => sap_tick(circuit.who, @day, last))
  worth = @worths.get_or_insert_by((stop, earlier), () => @forecast.worth(stop, earlier))
  worth * @tastes[Int(stop.tree)]
}
