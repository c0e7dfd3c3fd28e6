fn blend(weights: [F64]) -> Blend { Blend.of(weights) else panic("the weights are valid") }

test "a blend is in proportion to its weights" {
  expect blend([1.0, 0.0, 3.0]).shares == [0.25, 0.0, 0.75]
}

test "weights that have no proportions make no blend" {
  expect Blend.of([]) is none and Blend.of([0.0, 0.0]) is none
  expect Blend.of([2.0, each(-1.0, 0.0 / 0.0, F64.infinity())]) is none
  expect Blend.of([F64.max_value(), F64.max_value()]) is none
}

test "the distance is Hellinger's" {
  expect blend([1.0, 0.0]).distance(blend([0.0, 1.0])) == 1.0
  expect (blend([1.0, 0.0]).distance(blend([9.0, 7.0])) - 0.5).abs() < 1e-12
}

test "a blend is no distance from itself, and a distance is the same both ways" (
  a: [F64; 3],
  b: [F64; 3],
) {
  first = Blend.of(a.map(weight => weight.abs())) else return
  second = Blend.of(b.map(weight => weight.abs())) else return
  expect first.distance(first) == 0.0 and first.distance(second) == second.distance(first)
}
