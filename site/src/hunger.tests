fn who_is_hungry(meals: [Int]) -> List<Bool> {
  middle = median(meals) else return []
  meals.map(meal => Hunger { meal }.after_tide(middle).is_hungry)
}

test median {
  [100, 229, 458, 460, 500] => some(458)
  [400, 90, 200, 100]       => some(100)
  [0, 0, 0, 50]             => some(0)
  [7]                       => some(7)
  []                        => none
}

test who_is_hungry {
  [100, 229, 458, 460, 500] => [true, false, false, false, false]
  [500, 229, 459, 460, 100] => [false, true, false, false, true]
  [90, 100, 200, 400]       => [false, false, false, false]
  [0, 0, 0, 50]             => [false, false, false, false]
}

test "fewer than half of the crabs are ever hungry, and none that ate as well as a fed one" (
  eaten: List<u8>,
) {
  hungry = who_is_hungry(eaten.map(meal => Int(meal)))
  expect eaten.is_empty() or hungry.count(is_hungry => is_hungry) * 2 < eaten.size
  for first, meal in eaten {
    for second, other in eaten { expect hungry[second] or not hungry[first] or meal < other }
  }
}
