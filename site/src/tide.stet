// The tide, which goes out, stays out, comes in and turns every six minutes, and how far its water
// reaches.
import shading { mix, smoothstep }
import ./shore { Shore }

pub table Stage | seconds: F32 {
  ebbing        | 40
  low           | 230
  flooding      | 80
  high          | 10
}

pub const low_level = 106

// How far the tide rises past the last row, so that it covers the highest bar there.
const overshoot = 330

// A tide that has been called makes its clock run this much faster, until it starts to flood.
const hurry = 40

// `elapsed` is the time in seconds since this stage began. `floods` counts those that have
// finished.
pub type Tide {
  pub readonly stage: Stage = :ebbing,
  pub readonly is_called: Bool = false,
  pub readonly floods: Int = 0,
  elapsed: F32 = 0,
  high_level: F32,
}

pub fn Tide.new(shore: Shore) -> Tide { Tide { high_level: F32(shore.rows) + overshoot } }

pub fn Tide.step(edit self, seconds: F32) {
  @elapsed += if @is_called { seconds * hurry } else { seconds }
  if @elapsed < @stage.seconds { return }

  @stage = Stage.all[(Int(@stage) + 1) % Stage.all.size]
  (@elapsed, @is_called) = (0, false)
  if @stage == :high { @floods += 1 }
}

// Cuts a low tide short. It does nothing at any other stage.
pub fn Tide.call(edit self) { @is_called = @stage == :low }

pub fn Tide.seconds_left(self) -> F32 { @stage.seconds - @elapsed }

pub fn Tide.seconds_since_high(self) -> F32 {
  Stage.all[..Int(@stage)].map(stage => stage.seconds).sum() + @elapsed
}

// How much of this stage has passed, from 0 to 1.
pub fn Tide.progress(self) -> F32 { @elapsed / @stage.seconds }

// The height of the ground at the water's edge.
pub fn Tide.level(self) -> F32 {
  match @stage {
    :ebbing => mix(@high_level, low_level, smoothstep(0, 1, @progress()))
    :low => low_level
    :flooding => mix(low_level, @high_level, smoothstep(0, 1, @progress()))
    :high => @high_level
  }
}

// How much the level rises in a second.
pub fn Tide.speed(self) -> F32 {
  rate = (@high_level - low_level) * 6 * @progress() * (1 - @progress()) / @stage.seconds
  match @stage {
    :ebbing => -rate
    :flooding => rate
    :low | :high => 0
  }
}

// ## How far the water reaches
//
// The rules and the picture both go by this. Each line is a height of the ground, as the level is.

// Even when the tide isn't rising, its waves run this far above its level.
const wave_reach = 18

// Crabs go to ground when the flood is this far below them.
const flood_warning = 160

// When a burrow is this deep between two waves, even the uphill end of its pattern stays under
// water, however uneven the sand is there.
pub const washing_depth = 110

// `speed` is how fast the level is rising, and is negative on the ebb.
pub data Sea { level: F32, speed: F32 }

pub fn Sea.new(tide: Tide) -> Sea { Sea { level: tide.level(), speed: tide.speed() } }

// How far a wave runs above the tide's level.
pub fn Sea.swing(self) -> F32 { wave_reach + max(@speed, 0) * 1.3 }

// The lowest that the sea's edge falls between two waves.
pub fn Sea.trough(self) -> F32 { @level - @swing() }

// Crabs go to ground below this.
pub fn Tide.warning_line(self) -> F32 {
  @level() + if @stage == :flooding { flood_warning } else { 0 }
}

// Crabs only set out for sand above this, which the waves don't reach, and which the flood won't
// send them home from at once.
pub fn Tide.waterline(self) -> F32 {
  @level() + if @stage == :flooding { flood_warning } else { wave_reach }
}

// A pattern is washed away when its crab's burrow is below this.
pub fn Tide.washing_line(self) -> F32 { Sea(self).trough() - washing_depth }
