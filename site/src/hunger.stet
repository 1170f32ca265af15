// How well a crab has eaten. A meal is the number of pellets that it rolled in one tide.

// `meal` is this tide's so far.
pub type Hunger {
  pub readonly meal: Int = 0,
  pub readonly last_meal: Int? = none,
  pub readonly is_hungry: Bool = false,
}

// Nobody is hungry in the first tide.
pub fn Hunger.new() -> Hunger {
  claim not result.is_hungry

  Hunger {}
}

pub fn Hunger.eat(edit self) { @meal += 1 }

// How a crab starts the next tide, if this is the median of all the meals in the last.
pub fn Hunger.after_tide(self, median: Int) -> Hunger {
  claim result.is_hungry == (@meal * 2 < median)
  claim result.last_meal == @meal and result.meal == 0

  Hunger { last_meal: @meal, is_hungry: @meal * 2 < median }
}

// Of two middle meals, this is the lower. A beach with no crabs has none.
pub fn median(meals: [Int]) -> Int? {
  claim (result is none) == meals.is_empty()
  claim if result is some(middle) {
    meals.count(meal => meal < middle) * 2 < meals.size
      and meals.count(meal => meal <= middle) * 2 >= meals.size
  }

  if meals.is_empty() { return none }
  meals.sorted()[(meals.size - 1) / 2]
}
