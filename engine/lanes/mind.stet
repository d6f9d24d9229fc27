// A team's three programs and its radio, as one formula.

import ../game { Team }
import ../pitch { team_size }
import ../program { Cell, Program, cell_count, first_variable, variable_count }
import ./graph { Comparison, Graph, Value }
import ./planner { fits }
import ./tasks { Formula }
import ./tracer { follow }

// One cell of one player's machine. `member` is the player's shirt less one.
pub data Address { member: Int where 0 <= it < team_size, cell: Int where 0 <= it < cell_count }

// An input node holds this number.
pub fn Address.number(self) -> i16 { i16(@member * cell_count + @cell) }

pub const silence: i16 = -1

// Returns what a cell that's kept from tick to tick holds before the first one.
pub fn Address.first_value(self) -> i16 {
  if @cell == Int(Cell.say) { silence } else { 0 }
}

// Each player's results are drive, turn, look and kick.
pub const order_count = 4

// The formula's inputs are sensors, and what the kept cells held after the tick before. Its results
// are each player's orders, and then the kept cells. Those are the calls, and just the variables
// that a program may read before it has set them.
pub data Mind { formula: Formula, kept: List<Address> }

// Returns none for a team that's better left to the plain machine.
pub fn Mind.of(team: Team) -> Mind? {
  var graph = Graph.new(), orders = List<Value>(), kept = List<Address>(), values = List<Value>()
  for member, program in team.programs {
    cells = first_cells(edit graph, team, member)
    end = try follow(program, edit graph, cells)
    orders.extend(end.cells[Int(Cell.drive)..Int(Cell.drive) + order_count])
    if speaks(program) {
      kept.push(Address { member, cell: Int(Cell.say) })
      values.push(call(edit graph, end.cells[Int(Cell.say)]))
    }

    for variable in 0..variable_count {
      if ((end.remembered >> variable) & 1) == 0 { continue }

      kept.push(Address { member, cell: first_variable + variable })
      values.push(end.cells[first_variable + variable])
    }
  }

  var results = orders + values
  formula = Formula { nodes: graph.pruned(edit results), results }
  if not fits(formula) { return none }

  Mind { formula, kept }
}

// Returns what a player's cells hold as its program starts.
fn first_cells(edit graph: Graph, team: Team, member: Int) -> [Value; cell_count] {
  zero = graph.number(0)
  var cells = [zero; cell_count]
  for cell in Int(Cell.x)..Int(Cell.heard1) {
    cells[cell] = graph.input(Address { member, cell }.number())
  }

  for cell in first_variable..cell_count {
    cells[cell] = graph.input(Address { member, cell }.number())
  }

  cells[Int(Cell.shirt)] = graph.number(i16(member + 1))
  cells[Int(Cell.say)] = graph.number(silence)

  // A player never sees or hears itself.
  own_sighting = Int(Cell.mate1_seen) + 3 * member
  cells[own_sighting..own_sighting + 3].fill(zero)
  for speaker, program in team.programs {
    cells[Int(Cell.heard1) + speaker] = if speaker != member and speaks(program) {
      graph.input(Address { member: speaker, cell: Int(Cell.say) }.number())
    } else {
      graph.number(silence)
    }
  }

  cells
}

fn speaks(program: Program) -> Bool {
  program.instructions().any(line => line.operation.stores and line.target == Int(Cell.say))
}

// Returns what teammates hear when `say` is left at this value.
fn call(edit graph: Graph, say: Value) -> Value {
  is_negative = Comparison { is_less: true, a: say, b: graph.number(0) }
  nothing = graph.number(silence)
  low_bits = graph.number(255)
  byte = graph.work_out(:bit_and, say, low_bits)
  graph.choose(is_negative, nothing, byte)
}
