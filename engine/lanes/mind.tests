import ../helpers { chaser, team_of }
import ./helpers as lane_helpers { tangle }

fn mind_of(source: Str) -> Mind { Mind.of(team_of(source)) else panic("it's a simple program") }

fn inputs_of(source: Str, member: Int) -> List<Int> {
  inputs = mind_of(source).formula.nodes.filter(node => node.op == :input)
  inputs
    .filter(node => node.number / cell_count == member)
    .map(node => Int(node.number) % cell_count)
}

test "a team keeps the variables that it reads before it sets them" {
  expect mind_of("a = x\nturn = a").kept.is_empty()
  expect mind_of(chaser).kept == [(0, 0), (1, 0), (2, 0)]
}

test "only the sensors that matter are inputs" {
  expect inputs_of("a = goal_seen\nturn = ball_bearing + shirt", 0) == [Int(Cell.ball_bearing)]
  expect inputs_of("turn = mate1_seen + heard2", 0) == []
  expect inputs_of("turn = mate1_seen + heard2", 1) == [Int(Cell.mate1_seen)]
}

expect Mind.of(team_of(tangle)) is none
