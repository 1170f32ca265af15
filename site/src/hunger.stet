// How well a crab has eaten, and how it's getting on with moving house if it went hungry. A meal is
// the number of pellets that it rolled in one tide.

// A hungry crab gives up for this tide once it reaches either of these.
const most_failed_trips = 3
const most_seconds_looking = 20

// `meal` is this tide's so far. A crab that has moved is still hungry until the next high tide.
pub type Hunger {
  pub readonly meal: Int = 0,
  pub readonly last_meal: Int? = none,
  pub readonly is_hungry: Bool = false,
  pub readonly has_moved: Bool = false,
  failed_trips: Int = 0,
  seconds_looking: F32 = 0,
}

// Nobody is hungry in the first tide.
pub fn Hunger.new() -> Hunger {
  claim not result.is_hungry

  Hunger {}
}

pub fn Hunger.eat(edit self) { @meal += 1 }

// Whether it's hungry, and has neither moved nor given up.
pub fn Hunger.wants_to_move(self) -> Bool {
  @is_hungry
    and not @has_moved
    and @failed_trips < most_failed_trips
    and @seconds_looking < most_seconds_looking
}

pub fn Hunger.look_for(edit self, seconds: F32) { @seconds_looking += seconds }

pub fn Hunger.fail_trip(edit self) { @failed_trips += 1 }

pub fn Hunger.finish_move(edit self) { @has_moved = true }

// How a crab starts the next tide, if this is the median of all the meals in the last.
pub fn Hunger.after_tide(self, median: Int) -> Hunger {
  claim result.is_hungry == (@meal * 2 < median)
  claim result.last_meal == @meal and result.meal == 0

  Hunger { last_meal: @meal, is_hungry: @meal * 2 < median }
}

// Of two middle meals, this is the lower. A beach with no crabs has none.
pub fn median(meals: [Int]) -> Int? {
  claim (result is none) == meals.is_empty()
  claim if result is some(middle) {
    meals.count(meal => meal < middle) * 2 < meals.size
      and meals.count(meal => meal <= middle) * 2 >= meals.size
  }

  if meals.is_empty() { return none }
  meals.sorted()[(meals.size - 1) / 2]
}

// However the meals fall, most crabs aren't hungry, so the whole beach never moves at once.
pub proof fn most_are_fed(meals: [Int], middle: Int) {
  require median(meals) == middle and middle >= 0

  claim meals.count(meal => meal * 2 < middle) * 2 < meals.size
}
