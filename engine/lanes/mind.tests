import ../assembler { assemble }
import ../helpers { chatty_chaser, team_of }
import ../machine { Cells }
import ../program { max_instructions }
import ./helpers as lane_helpers { tangle }
import ./plan { slot_count }
import ./rows { lane_count, per_lane }

fn mind_of(source: Str) -> Mind { Mind.of(team_of(source)) else panic("it's a simple program") }

fn inputs_of(source: Str, member: Int) -> List<Int> {
  inputs = mind_of(source).formula.nodes.filter(node => node.op == :input)
  inputs
    .filter(node => node.number / cell_count == member)
    .map(node => Int(node.number) % cell_count)
}

test "a team keeps the variables that it reads before it sets them" {
  expect mind_of("a = x\nturn = a").kept.is_empty()
  expect mind_of(chatty_chaser).kept == [(0, 0), (1, 0), (2, 0)]
}

test "only the sensors that matter are inputs" {
  expect inputs_of("a = goal_seen\nturn = ball_bearing + shirt", 0) == [Int(Cell.ball_bearing)]
  expect inputs_of("turn = mate1_seen + heard2", 0) == []
  expect inputs_of("turn = mate1_seen + heard2", 1) == [Int(Cell.mate1_seen)]
}

expect Mind.of(team_of(tangle)) is none

// Returns a player's cells as a tick starts, given its team's from the end of the last one. The
// lanes have every mix of a few small values for `x`, `y` and `heading`.
fn next_cells(last: [Cells], member: Int, lane: Int) -> Cells {
  var cells = copy last[member]
  cells[..first_variable].fill(0)
  cells[Int(Cell.shirt)] = i16(member + 1)
  cells[Int(Cell.x)] = i16(lane % 4 - 1)
  cells[Int(Cell.y)] = i16(lane / 4 % 4 - 1)
  cells[Int(Cell.heading)] = i16(lane / 16)
  cells[Int(Cell.say)] = silence
  for speaker, theirs in last {
    cells[Int(Cell.heard1) + speaker] = if speaker == member { silence } else { call_in(theirs) }
  }

  cells
}

fn call_in(cells: Cells) -> i16 {
  if cells[Int(Cell.say)] < 0 { silence } else { cells[Int(Cell.say)] & 255 }
}

// Expects a team's plan to give the machine's orders and variables, in the first tick and in the
// next, when calls arrive. With no physics, this is quick enough to try thousands of teams.
fn compare(sources: [Text]) {
  programs = [assemble(sources[0]), assemble(sources[1]), assemble(sources[2])]
  mind = Mind.of(Team { name: "Team", programs }) else panic("these are simple programs")
  (planned, slots) = planner.plan([mind.formula]) else panic("a mind fits in the workspace")
  var workspace = List.filled(slot_count, [i16(0); lane_count])
  var masks = List.filled(slot_count, u32(0))

  var blank: Cells = [0; cell_count]
  blank[Int(Cell.say)] = silence
  var last = List.filled(lane_count, List.filled(team_size, blank))
  for _ in 0..2 {
    var now =
      List.filled_by(lane_count, k => List.filled_by(team_size, m => next_cells(last[k], m, k)))
    for i, node in mind.formula.nodes {
      if node.op != :input { continue }

      (member, cell) = (Int(node.number) / cell_count, Int(node.number) % cell_count)
      expect cell < first_variable or mind.kept.has((member, cell - first_variable))
      workspace[slots[0][i]] = per_lane(k => {
        if cell == Int(Cell.say) { call_in(last[k][member]) } else { now[k][member][cell] }
      })
    }

    planned.carry_out(edit workspace, edit masks)
    for edit team in now {
      for member, edit cells in team { _ = machine.run(programs[member], edit cells) }
    }

    for i, (member, cell) in result_cells(mind) {
      // The source is only here so that a failure shows it.
      expect (sources[member], workspace[slots[0][mind.formula.results[i]]])
        == (sources[member], per_lane(k => now[k][member][cell]))
    }

    last = now
  }
}

// Returns the player and the cell that each of a formula's results is for.
fn result_cells(mind: Mind) -> List<(Int, Int)> {
  var cells = List<(Int, Int)>()
  for member in 0..team_size {
    for order in Int(Cell.drive)..=Int(Cell.say) { cells.push((member, order)) }
  }

  for (member, variable) in mind.kept { cells.push((member, first_variable + variable)) }
  cells
}

fn comparisons_of(a: Str, b: Str) -> List<Text> {
  ["==", "!=", "<", "<=", ">", ">="].map(sign => "{a} {sign} {b}")
}

fn operations_on(a: Str, b: Str) -> List<Text> {
  ["+", "-", "*", "/", "%", "&", "|"].map(sign => "{a} {sign} {b}")
    + ["min", "max", "swing", "angle", "length", "cos", "sin"].map(name => "{name}({a}, {b})")
}

test "no comparison is mistaken for an earlier one" {
  tests = ["y", "heading", "0", "1"].flat_map(other => comparisons_of("x", other))
    + comparisons_of("y", "x")
    + comparisons_of("0", "y")

  first = each(tests)
  for second in tests {
    rest = "if {second} goto done\nturn = 2\ndone:"

    // The second is made where the first fails, where it holds, and either way.
    compare([
      "if {first} goto done\nturn = 1\n{rest}",
      "if {first} goto next\nend\nnext:\nturn = 1\n{rest}",
      "if {first} goto next\nturn = 1\nnext:\n{rest}",
    ])
  }
}

// A plan keeps such a value as a mask if it can only be 0 or 1.
test "every instruction works on values that comparisons chose" {
  lines = operations_on("a", "b").map(value => "turn = {value}")
    + comparisons_of("a", "b").map(test => "if {test} goto done\nturn = 1\ndone:")

  line = each(lines)
  for a in choices_of("a", "x < 1") {
    for three in choices_of("b", "y == 0").chunks(team_size) {
      compare(three.map(b => a + b + line))
    }
  }
}

// Returns each way for a test to choose a variable's value from 0, 1 and 2.
fn choices_of(name: Str, test: Str) -> List<Text> {
  List.filled_by(9, i => {
    "{name} = {i / 3}\nif {test} goto has_{name}\n{name} = {i % 3}\nhas_{name}:\n"
  })
}

const listener = "drive = heard1\nturn = heard2\nlook = heard3"

// Compares a team in which one player has this program, and the others just listen.
fn compare_with_listeners(source: Str, member: Int) {
  compare(List.filled_by(team_size, m => if m == member { copy source } else { copy listener }))
}

test "every instruction can make a call, give an order, and read or set a variable" {
  member = each(0..team_size)
  updates = "a = x + 60\nb = y + 40"
  for value in operations_on("a", "b") + operations_on("60", "40") {
    for target in ["drive", "turn", "look", "kick", "say", "c"] {
      compare_with_listeners("turn = c\nc = 1\n{target} = {value}\n{updates}", member)
    }
  }

  for test in comparisons_of("a", "b") {
    compare_with_listeners("if {test} goto done\nsay = 1\ndone:\na = x\nb = y", member)
  }
}

test "calls, variables and jumps work at every place in a program" {
  piece = each(
    "say = 100",
    "turn = a - b\na = x\nb = y",
    "if x < 1 goto call\nend\ncall:\nsay = y",
    "goto skip\ncall:\nsay = y\nend\nskip:\nif x < 1 goto call",
  )

  for before in 0..=max_instructions - assemble(piece).instructions().size {
    compare_with_listeners("drive = drive + 1\n".repeat(before) + piece, before % team_size)
  }
}

test "every variable is kept from one tick to the next" {
  lines = List.filled_by(variable_count, i => "v{i} = v{i} + {i + 1}\nsay = say + v{i}")
  compare_with_listeners(lines.join("\n"), each(0..team_size))
}
