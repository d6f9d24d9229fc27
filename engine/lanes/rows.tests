test "transposing swaps rows with lanes" {
  var columns = per_lane(_ => per_lane(_ => 0))
  transpose(i => per_lane(j => 100 * i + j), (j, column) => { columns[j] = column })
  expect columns == per_lane(j => per_lane(i => 100 * i + j))
}

test "a set of lanes has the ones that were chosen" (chosen: [Bool; lane_count]) {
  lanes = lanes_where(k => chosen[k])
  expect per_lane(k => has_lane(lanes, k)) == chosen

  var visits = per_lane(_ => 0)
  each_lane(lanes, k => { visits[k] += 1 })
  expect visits == per_lane(k => Int(chosen[k]))
}
