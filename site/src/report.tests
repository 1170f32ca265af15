import ./trials { cove }

fn last_meal(pellets: Int, median: Int) -> Text {
  var hunger = Hunger()
  for _ in 0..pellets { hunger.eat() }
  describe_meal(hunger.after_tide(median))
}

test last_meal {
  132, 458 => "132 pellets, hungry"
  460, 458 => "460 pellets"
  1, 458   => "1 pellet, hungry"
  0, 0     => "0 pellets"
}

expect describe_meal(Hunger()) == "None yet"

test describe_activity {
  :watching, true, true   => "Looking for a new home"
  :watching, false, false => "Looking for fresh sand"
  :moving, true, true     => "Moving house"
  :digging, true, true    => "Digging a new burrow"
  :fleeing, true, false   => "Running for home"
}

test describe_moves {
  12, 3 => some("12 crabs are moving house")
  1, 0  => some("1 crab is moving house")
  0, 14 => some("14 crabs moved this tide")
  0, 1  => some("1 crab moved this tide")
  0, 0  => none
}

test "the card counts a crab's pellets until high tide, even once the flood has taken them" {
  var colony = Colony(cove, 1), rolled = 0
  while colony.tide.stage != :high {
    rolled = max(rolled, colony.beach.sand.patterns[0].size)
    expect Portrait(colony, 0).pellets == rolled
    if colony.tide.stage == :flooding and colony.tide.seconds_left() < 5 {
      expect rolled > 100 and colony.beach.sand.patterns[0].is_empty()
      expect not Portrait(colony, 0).can_brush
    }

    colony.step(0.25)
  }

  expect Portrait(colony, 0).pellets == 0
}
