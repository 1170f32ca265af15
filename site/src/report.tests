fn last_meal(pellets: Int, median: Int) -> Text {
  var hunger = Hunger()
  for _ in 0..pellets { hunger.eat() }
  describe_meal(hunger.after_tide(median))
}

test last_meal {
  132, 458 => "132 pellets, hungry"
  460, 458 => "460 pellets"
  1, 458   => "1 pellet, hungry"
  0, 0     => "0 pellets"
}

expect describe_meal(Hunger()) == "None yet"
