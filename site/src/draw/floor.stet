// Waxed pine floorboards, and the coins and puddles that lie on them.
import graphics { RenderPass, Texture }
import shading { Rgb, Vec2, abs, cos, floor, fract, noise, random, smoothstep, srgb, vec2 }
import ../room/puddles
import ./light { Light, Scene }
import ./wetness

const board_size = vec2(150, 19)
const pale_pine = srgb(0xdcbd90)
const honey_pine = srgb(0xcca06e)
const dark_grain = srgb(0x9c6537)
const iron = srgb(0x6b5a4c)
const copper = srgb(0xd8702e)
const coin_radius: F32 = 3.4

pub fn draw(edit pass: RenderPass, wet_map: Texture, scene: Scene, lights: Texture) {
  pass.fill(pixel => {
    at = pixel.position_2d()
    lit = scene.light_at(lights, at)
    puddle = wetness.puddle_at(at, wet_map, scene)

    // Water bends the view of what's under it.
    seen = at - puddle.normal.xy() * 1.3
    boards = wetness.with_mist(boards_at(seen, scene), at, wet_map, scene)
    puddle.over(with_coin(lit.on_flat(boards), seen, scene, lit), lit)
  })
}

fn boards_at(at: Vec2, scene: Scene) -> Rgb {
  // Each row of boards is shifted along, so that the joints don't line up.
  row = floor(at.y / board_size.y + 0.3)
  boards = at / board_size + vec2(row * 0.382 + 0.21, 0.3)
  seed = random((row * 37 + floor(boards.x) * 11 + 500).to_int_clamped(-99_999, 99_999))
  on_board = (boards.map(fract) - 0.5) * board_size
  from_edge = board_size / 2 - on_board.abs()

  wood = pale_pine.mix(honey_pine, seed).mix(dark_grain, grain(on_board, seed))
  crack = smoothstep(0.18 + scene.pixel, 0, min(from_edge.x, from_edge.y))
  bevel = smoothstep(0.9, 0, min(from_edge.x, from_edge.y))
  nail = scene.coverage((from_edge - vec2(3, 4.5)).length() - 0.5)
  wood.mix(iron, nail * 0.8) * (1 - crack * 0.6 - bevel * 0.1)
}

// Growth rings run along the board, and swirl around its knot.
fn grain(on_board: Vec2, seed: F32) -> F32 {
  from_knot = (
    (on_board - vec2(fract(seed * 7) * 110 - 55, fract(seed * 13) * 10 - 5)) * vec2(0.4, 1)
  ).length()
  along = on_board + seed * 300
  ring = on_board.y * 0.5
    + noise(along * vec2(0.016, 0.11)) * 6
    + 2.4 / (1 + from_knot * from_knot * 0.08)
  late_wood = smoothstep(0.3, 0.9, fract(ring)) * smoothstep(1, 0.88, fract(ring))
  fibers = noise(along * vec2(0.14, 4.5))
  late_wood * 0.2 + fibers * 0.16 + smoothstep(1.7, 0.3, from_knot) * 0.4
}

// A penny has a raised rim, a ring of beads and a worn flower.
fn with_coin(below: Rgb, at: Vec2, scene: Scene, lit: Light) -> Rgb {
  var offset = vec2(99, 99)
  for coin in puddles.coins {
    if (at - coin).length() < coin_radius + 1 { offset = at - coin }
  }

  radius = offset.length()
  if radius > coin_radius + 1 { return below }

  angle = offset.y.atan2(offset.x + 0.0001)
  rim = ring(radius, coin_radius - 0.15) - ring(radius, coin_radius - 0.55)
  flower = ring(radius, 1.4 + cos(angle * 5) * 0.5)
  beads = ring(radius, 2.45) * smoothstep(0, 0.8, cos(angle * 26))
  normal = light.normal_of(offset.normalize_or_zero() * -(rim + flower * 0.7))
  metal = lit.on(copper * (0.65 + beads * 0.6 + noise(offset * 1.3) * 0.3), normal)
    + copper * lit.glint(normal, 10) * 0.9
  shadow = smoothstep(0.4, -0.2, (offset - scene.sky.shadow() * 0.5).length() - coin_radius)
  (below * (1 - shadow * 0.5)).mix(metal, scene.coverage(radius - coin_radius))
}

fn ring(radius: F32, middle: F32) -> F32 { smoothstep(0.25, 0, abs(radius - middle)) }
