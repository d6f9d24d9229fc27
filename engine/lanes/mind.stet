// A team's three programs and its radio, as one formula.

import ../lineup { Team }
import ../machine { Variable, is_silent, never_sets, order_count, silence, stays_silent }
import ../pitch { team_size }
import ../program { Cell, Program, cell_count, first_variable, variable_count }
import ./graph { Graph, Node, Value }
import ./planner { fits }
import ./squad { Member }
import ./tasks { Formula }
import ./tracer { are_below, follow }

// An input node holds this number for one cell of one player's machine.
fn address(member: Member, cell: Int) -> i16 {
  require 0 <= cell < cell_count

  i16(member * cell_count + cell)
}

// The formula's inputs are sensors, and the calls and the kept variables from the tick before. Its
// results are each player's orders, and then the kept variables. Those are just the ones that a
// program may read before it has set them.
pub type Mind { pub readonly formula: Formula, pub readonly kept: List<(Member, Variable)> }
  claim @formula.is_sound() and @formula.results.size == team_size * order_count + @kept.size

pub fn Mind.new(take formula: Formula, take kept: List<(Member, Variable)>) -> Mind {
  proved require formula.is_sound(), formula.results.size == team_size * order_count + kept.size

  Mind { formula, kept }
}

// Returns none for a team that's better left to the plain machine.
pub fn Mind.of(team: Team) -> Mind? {
  claim terminates
  claim if team.has_substitutes() { result is none }

  // A formula is the same in every tick, so it can't change players at half time.
  if team.has_substitutes() { return none }

  var graph = Graph.new(), orders = List<Value>(), values = List<Value>()
  var kept = List<(Member, Variable)>()
  for member, program in team.programs {
    invariant values.size == kept.size and orders.size == member * order_count
    invariant are_in(orders, graph) and are_in(values, graph)

    cells = first_cells(edit graph, team, member)
    end = try follow(program, edit graph, cells)
    orders.extend(end.cells[Int(Cell.drive)..Int(Cell.drive) + order_count])
    for variable in 0..variable_count {
      if ((end.remembered >> variable) & 1) == 0 { continue }

      kept.push((member, variable))
      values.push(end.cells[first_variable + variable])
    }
  }

  var results = orders + values
  formula = Formula { nodes: graph.pruned(edit results), results }
  if not fits(formula) { return none }

  Mind.new(formula, kept)
}

spec fn are_in(values: [Value], graph: Graph) -> Bool {
  every value in values { value < graph.nodes.size }
}

// Returns what a player's cells hold as its program starts.
fn first_cells(edit graph: Graph, team: Team, member: Member) -> [Value; cell_count] {
  claim are_below(result, graph.nodes.size) and graph.nodes.size >= (old graph).nodes.size
  claim every speaker: Member { hears(member, speaker, team, result, graph) }

  zero = graph.number(0)
  var cells = [zero; cell_count]
  for cell in Int(Cell.x)..Int(Cell.heard1) { cells[cell] = graph.input(address(member, cell)) }

  for cell in first_variable..cell_count { cells[cell] = graph.input(address(member, cell)) }

  cells[Int(Cell.shirt)] = graph.number(i16(member + 1))
  cells[Int(Cell.say)] = graph.number(silence)

  // A player never sees or hears itself.
  own_sighting = Int(Cell.mate1_seen) + 3 * member
  cells[own_sighting..own_sighting + 3].fill(zero)
  for speaker, program in team.programs {
    invariant are_below(cells, graph.nodes.size) and graph.gives(zero, old graph)
    invariant every earlier in 0..speaker { hears(member, earlier, team, cells, graph) }

    cells[Int(Cell.heard1) + speaker] = if speaker != member and speaks(program) {
      graph.input(address(speaker, Int(Cell.say)))
    } else {
      graph.number(silence)
    }
  }

  cells
}

// Says that a player's cell for a teammate holds that teammate's call. Silence may stand in for it
// only if the teammate would never say anything in a Match.
spec fn hears(
  member: Member,
  speaker: Member,
  team: Team,
  cells: [Value; cell_count],
  graph: Graph,
) -> Bool {
  node = graph.nodes.get(cells[Int(Cell.heard1) + speaker])
  if node == (Node { op: :number, number: silence }) {
    speaker == member or is_silent(team.programs[speaker])
  } else {
    speaker != member and node == Node { op: :input, number: address(speaker, Int(Cell.say)) }
  }
}

fn speaks(program: Program) -> Bool {
  claim result or is_silent(program)

  prove if never_sets(program, Int(Cell.say)) { is_silent(program) } by { stays_silent(program) }
  program.instructions().any(line => line.operation.stores and line.target == Int(Cell.say))
}
