// Gulls, which are only seen by their shadows. Each keeps to one circle, so that a ring of rosettes
// grows beneath it.
import math { tau }
import shading { Vec2, direction, sign, sin, smoothstep, vec2 }
import ./shadow { Shadow }
import ./shore { Shore }

// `turning` is in radians a second, and is positive for clockwise.
data Circuit { center: Vec2, radius: F32, turning: F32 }

const circuits = [
  Circuit { center: vec2(210, 440), radius: 200, turning: 0.42 },
  Circuit { center: vec2(1750, 900), radius: 290, turning: -0.33 },
  Circuit { center: vec2(2650, 1500), radius: 240, turning: 0.38 },
]

pub fn shadows_over(land: Shore, time: F64) -> List<Shadow> {
  circuits
    .filter(circuit => land.cell_at(circuit.center) is not none)
    .map(circuit => circuit.shadow(time))
}

// A gull mostly glides, with a few wingbeats now and then.
fn Circuit.shadow(self, time: F64) -> Shadow {
  outward = direction(angle_at(time, @turning) + 2.2)
  effort = smoothstep(0.3, 0.8, sin(angle_at(time, 0.9) + @radius))
  Shadow {
    caster: :gull,
    at: @center + outward * @radius,
    ahead: outward.perpendicular() * sign(@turning),
    size: 27,
    flap: (0.5 + sin(angle_at(time, 9)) * 0.5) * effort,
    darkness: 0.7,
  }
}

// Whole turns are left out, so that an F32 can hold the angle however much time has passed.
fn angle_at(time: F64, radians_a_second: F32) -> F32 { F32(time * F64(radians_a_second) % tau) }
