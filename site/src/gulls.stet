// Gulls, which are only seen by their shadows. Each keeps to one circle for a whole tide, so that a
// ring of rosettes grows beneath it. Then it finds another, since the crabs there will move away.
import math { tau }
import shading { Vec2, direction, mix, sign, sin, smoothstep, vec2 }
import ./shadow { Shadow }
import ./shore { Shore }
import ./tide { Tide }

// `turning` is in radians a second, and is positive for clockwise.
data Circuit { center: Vec2, radius: F32, turning: F32 }

const first_circuits = [
  Circuit { center: vec2(210, 440), radius: 200, turning: 0.42 },
  Circuit { center: vec2(1750, 900), radius: 290, turning: -0.33 },
  Circuit { center: vec2(2650, 1500), radius: 240, turning: 0.38 },
]

// Each later center is this far from the first, and this many radians round from the one before.
// It's the golden angle, so no circle comes twice.
const least_drift = 70
const most_drift = 140
const drift_turn = 2.4

pub fn shadows_over(land: Shore, time: F64, tide: Tide) -> List<Shadow> {
  first_circuits
    .filter(first => land.cell_at(first.center) is not none)
    .map(first => Circuit { ..first, center: first.center_during(tide) }.shadow(time))
}

// A gull glides from one circle to the next while the tide is high.
fn Circuit.center_during(self, tide: Tide) -> Vec2 {
  center = @center_after(tide.floods)
  if tide.stage != :high { return center }

  @center_after(tide.floods - 1).mix(center, smoothstep(0, 1, tide.progress()))
}

fn Circuit.center_after(self, floods: Int) -> Vec2 {
  if floods == 0 { return @center }

  drift = mix(least_drift, most_drift, shading.random(floods))
  @center + direction(angle_at(F64(floods), drift_turn) + @radius) * drift
}

// A gull mostly glides, with a few wingbeats now and then.
fn Circuit.shadow(self, time: F64) -> Shadow {
  outward = direction(angle_at(time, @turning) + 2.2)
  effort = smoothstep(0.3, 0.8, sin(angle_at(time, 0.9) + @radius))
  Shadow {
    caster: :gull,
    at: @center + outward * @radius,
    ahead: outward.perpendicular() * sign(@turning),
    size: 27,
    flap: (0.5 + sin(angle_at(time, 9)) * 0.5) * effort,
    darkness: 0.7,
  }
}

// Whole turns are left out, so that an F32 can hold the angle however much time has passed.
fn angle_at(time: F64, radians_a_second: F32) -> F32 { F32(time * F64(radians_a_second) % tau) }
