// The time of day, and the patch of light that the window throws on the floor. The woodlice feel
// the same patch that's drawn.
import math { tau }
import shading { Vec2, abs, mix, sin, smoothstep, vec2 }
import ../rules/senses { Percent }
import ./pen

pub const day_seconds = 360

// `phase` goes once from 0 to 1 between one dawn and the next. `night` is 0 by day and 1 in the
// dead of night, when the moon shines through the window in place of the sun. `slant` is how far
// to the right the light leans.
pub data Sky { phase: F32, night: F32, slant: F32 }

pub fn Sky.at(seconds: F64) -> Sky {
  phase = F32((seconds / day_seconds + 0.14).floor_mod(1.0))
  night =
    smoothstep(0.76, 0.84, phase) + smoothstep(0.05, -0.03, phase) - smoothstep(0.97, 1.05, phase)
  Sky { phase, night, slant: sin(phase * tau + 1.0) * 0.3 }
}

// How much of the window's light falls on a place, from 0 to 1. The window has six panes.
pub fn Sky.beam(self, at: Vec2) -> F32 {
  offset = at - pen.center
  across = offset.x - offset.y * @slant - @slant * 24
  down = offset.y + offset.x * 0.07
  frame = smoothstep(94, 88, abs(across)) * smoothstep(60, 54, abs(down))
  frame * smoothstep(0.2, 2.2, abs(abs(across) - 30)) * smoothstep(0.2, 2.2, abs(down))
}

// The way that shadows fall, for each unit of height.
pub fn Sky.shadow(self) -> Vec2 { vec2(0.25 + @slant, 0.7) }

// How dark a place is, under cloth that lets `sheerness` of the light through.
pub fn Sky.darkness(self, at: Vec2, sheerness: F32) -> Percent {
  light = mix(60 + 40 * @beam(at), 40, @night)
  (100 - light * sheerness).round().to_int_clamped(0, 100)
}

// ## The hour, in words

pub table Hour | label: Str {
  morning      | "Morning"
  afternoon    | "Afternoon"
  evening      | "Evening"
  night        | "Night"
}

pub fn Sky.hour(self) -> Hour {
  if @night > 0.5 { return :night }
  if @phase < 0.38 { :morning } else if @phase < 0.66 { :afternoon } else { :evening }
}
