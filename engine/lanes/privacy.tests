import ../lineup { Team }
import ../machine { order_count }
import ../program { Cell, cell_count }
import ./graph { Node }
import ./helpers { any_program }
import ./mind { Mind }
import ./planner
import ./tasks { Formula }

// Returns a mind in which the first player's drive is one player's cell, and all else is 0.
fn driven_by(member: Int, cell: Cell) -> Mind {
  nodes: List<Node> = [
    Node { op: :input, number: i16(member * cell_count + Int(cell)) },
    Node { op: :number },
  ]
  results = List.filled_by(team_size * order_count, i => u32(min(i, 1)))
  Mind.new(Formula { nodes, results }, kept: [])
}

fn planned(minds: [Mind]) -> (Plan, List<Wiring>) {
  (plan, slots) = planner.plan(minds.map(mind => mind.formula)) else panic("they're small")
  var wirings = List<Wiring>()
  for i, mind in minds {
    first = wirings.last()?.end() else 1
    wirings.push(Wiring.of(mind, slots[i], first) else panic("their inputs are sensors"))
  }

  (plan, wirings)
}

fn passes(member: Int, cell: Cell) -> Bool {
  (plan, wirings) = planned([driven_by(member, cell)])
  is_private(plan, wirings)
}

test passes {
  0, :x         => true
  0, :ball_seen => true
  1, :say       => true
  1, :x         => false
  2, :ball_seen => false
}

test "a plan is refused if it gives a player another team's input, or what was left in a slot" {
  (plan, wirings) = planned([driven_by(0, :x), driven_by(0, :x)])
  target = wirings[0].outlets[0].orders[0]
  stolen = each(wirings[1].outlets[0].orders[0], 2000)
  expect is_private(plan, wirings)

  var added = copy plan, chosen = copy plan
  added.add(:pair(:add), Step { target, operands: [target, stolen, 0], number: 0 })
  expect not is_private(added, wirings)

  chosen.add(:compare_number(:if_less), Step { target: 9, operands: [stolen, 0, 0], number: 0 })
  expect is_private(chosen, wirings)
  chosen.add(:number_inside, Step { target, operands: [9, target, 0], number: 0 })
  expect not is_private(chosen, wirings)
}

test "the plan for any programs passes" (size: u8) {
  minds = List.filled_by(3, _ => {
    programs = [any_program(size % 24), any_program(12), any_program(6)]
    Mind.of(Team { name: "Any", programs })
  })

  (plan, wirings) =
    planned(minds.filter_map(mind => mind).filter(mind => mind.formula.nodes.size < 600))
  expect is_private(plan, wirings)
}
