test "a part that's asked for twice is kept once" {
  var graph = Graph.new()
  x = graph.input(0)
  y = graph.input(1)
  expect graph.work_out(:angle, x, y) == graph.work_out(:angle, x, y)
  expect graph.work_out(:angle, x, y) != graph.work_out(:angle, y, x)
  expect graph.nodes.size == 4
}

test "numbers are worked out at once" {
  var graph = Graph.new()
  three = graph.number(3)
  four = graph.number(4)
  expect graph.work_out(:length, three, four) == graph.number(5)
  expect graph.choose(Comparison { is_less: true, a: three, b: four }, three, four) == three
  expect graph.choose(Comparison { is_less: false, a: three, b: four }, three, four) == four
}

test "counting is one addition, and what's left over is pruned" {
  var graph = Graph.new()
  var results = [graph.input(7)]
  one = graph.number(1)
  for _ in 0..100 { results[0] = graph.work_out(:add, one, results[0]) }

  expect graph.pruned(edit results) == [
    Node { op: :input, number: 7 },
    Node { op: :number, number: 100 },
    Node { op: :add, operands: [0, 1, 0, 0] },
  ]
  expect results == [2]
}
