test "transposing swaps rows with lanes" {
  var columns = per_lane(_ => per_lane(_ => 0))
  transpose(i => per_lane(j => 100 * i + j), (j, column) => { columns[j] = column })
  expect columns == per_lane(j => per_lane(i => 100 * i + j))
}

test "a set of lanes has the ones that were chosen" (chosen: [Bool; lane_count]) {
  lanes = lanes_where(k => chosen[k])
  expect per_lane(k => has_lane(lanes, k)) == chosen
}

type Divisor = Int where 513 <= it < 20_000

test "a quotient of floats is right on either side of a multiple" (bottom: Divisor) {
  most = ((1 << 24) - 1) / bottom
  expect (F32(most * bottom) / F32(bottom)).trunc() == F32(most)
  expect (F32(1 - most * bottom) / F32(bottom)).trunc() == F32(1 - most)
}

// These are the ratios by which robots are shoved and the ball is pushed out of an obstacle.
test "multiplying by a ratio is as good as dividing" {
  var wrong = 0
  for distance in 1..1792 {
    for depth in [897 - distance / 2, max(1152 - distance, 0), max(384 - distance, 0)] {
      scale = ratio(F32(depth), F32(distance))
      for n in 0..=distance {
        wrong += Int((F32(n) * scale).trunc() != F32(n * depth / distance))
      }
    }
  }

  expect wrong == 0
}
