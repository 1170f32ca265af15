// What the page says in words about the colony.
import ./colony { Colony }
import ./crab { Activity }
import ./hunger { Hunger }
import ./sand { CrabId, grains_per_cell }
import ./tide { Tide }

pub data Report {
  patterns: Int,
  pellets: Int,
  grains_in_pellets: Int,
  grains_on_beach: Int,
  tide: Text,
  can_call_tide: Bool,
  moves: Text?,
  can_watch_mover: Bool,
}

pub fn Report.new(colony: Colony) -> Report {
  claim result.grains_on_beach == colony.beach.sand.loose.sum(grains => Int(grains))
  claim result.grains_in_pellets
    == colony.beach.sand.patterns.sum(pattern => pattern.sum(pellet => pellet.grains))
  claim result.grains_on_beach + result.grains_in_pellets
    == colony.land.columns * colony.land.rows * grains_per_cell

  sand = colony.beach.sand
  moving = colony.crabs.count(crab => colony.is_moving_house(crab))
  Report {
    patterns: sand.patterns.count(pattern => not pattern.is_empty()),
    pellets: sand.patterns.sum(pattern => pattern.size),
    grains_in_pellets: sand.grains_in_pellets,
    grains_on_beach: sand.grains_on_beach,
    tide: describe_tide(colony.tide),
    can_call_tide: colony.tide.stage == :low and not colony.tide.is_called,
    moves: describe_moves(moving, colony.crabs.count(crab => crab.hunger.has_moved)),
    can_watch_mover: moving > 0,
  }
}

fn describe_tide(tide: Tide) -> Text {
  seconds = tide.seconds_left().ceil().to_int_clamped()
  match tide.stage {
    :ebbing => "The tide is going out."
    :low => "The tide turns in {seconds / 60}:{(seconds % 60).zero_pad(2)}."
    :flooding => "The tide is coming in."
    :high => "It's high tide, and the sand is smooth."
  }
}

fn describe_moves(moving: Int, moved: Int) -> Text? {
  if moving > 0 {
    return "{moving.with_noun("crab is", "crabs are")} moving house"
  }

  if moved > 0 { "{moved.with_noun("crab")} moved this tide" } else { none }
}

// The story of the one crab that the viewer is watching.
pub data Portrait {
  number: Int,
  doing: Text,
  mood: Text,
  pellets: Int,
  frights: Int,
  bargains: Int,
  last_meal: Text,
  moves: Int,
  can_brush: Bool,
}

pub fn Portrait.new(colony: Colony, id: CrabId) -> Portrait {
  claim result.pellets == colony.crabs[id].hunger.meal
  claim result.can_brush == (colony.beach.sand.patterns[id].size > 0)

  crab = colony.crabs[id]
  Portrait {
    number: id + 1,
    doing: describe_activity(crab.activity, crab.hunger.wants_to_move(), crab.waving > 0),
    mood: if crab.nerves < 0.15 { "Bold" } else if crab.nerves < 0.55 { "Wary" } else { "Nervous" },
    pellets: crab.hunger.meal,
    frights: crab.frights,
    bargains: crab.bargains,
    last_meal: describe_meal(crab.hunger),
    moves: crab.moves,
    can_brush: not colony.beach.sand.patterns[id].is_empty(),
  }
}

fn describe_meal(hunger: Hunger) -> Text {
  meal = hunger.last_meal else return "None yet"
  meal.with_noun("pellet") + if hunger.is_hungry { ", hungry" } else { "" }
}

table describe_activity(activity: Activity, wants_to_move: Bool, is_waving: Bool) -> Str {
  :hiding       | _    | _    => "Hiding in its burrow"
  :fleeing      | _    | _    => "Running for home"
  :moving       | _    | _    => "Moving house"
  :digging      | _    | _    => "Digging a new burrow"
  :watching     | true | _    => "Looking for a new home"
  _             | _    | true => "Waving to seal a bargain"
  :watching     | _    | _    => "Looking for fresh sand"
  :walking_out  | _    | _    => "Setting out on a new spoke"
  :sifting      | _    | _    => "Sifting sand into pellets"
  :walking_home | _    | _    => "Walking home along its lane"
}
