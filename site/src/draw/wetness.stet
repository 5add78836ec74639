// The puddles and the damp air, and the map of water that they're drawn from.
import gpu
import graphics { Frame, RenderPass, Texture }
import shading {
  Quad, Rgb, Vec2, Vec3, abs, exp, floor, noise, rgb, smoothstep, sqrt, transparent, vec2,
}
import ../room/air
import ../room/dropper { Splash }
import ../room/pen
import ../room/puddles
import ../rules/patches
import ../rules/water { Water }
import ./light { Light, Scene }
import ./shapes

const pixels_per_patch = 6

// A smooth picture of the pen, whose red is the depth of the puddles and whose green is the damp of
// the air. Both run from 0 to 1.
pub fn draw_map(edit frame: Frame, supply: Water) -> Texture {
  cells = gpu.Buffer.of(List.filled_by(patches.count, patch => {
    depth = F32(supply.held(water.puddle(patch))) / puddles.full_depth
    vec2(min(depth, 1), F32(air.damp(supply, patch)) / 100)
  }))

  (width, height) = (patches.columns * pixels_per_patch, patches.rows * pixels_per_patch)
  frame.render_to_texture(width, height, transparent, (edit pass) => pass.fill(pixel => {
    Rgb.of(Vec3.of(blurred(cells.items(), pixel.uv * pen.size), 0))
  }))
}

fn blurred(cells: [Vec2], at: Vec2) -> Vec2 {
  corner = (at / pen.patch_width).map(floor) - 1.5
  var sum = Vec2.zero(), total: F32 = 0
  for k in 0..25 {
    nearby = (corner + vec2(F32(k % 5), F32(k / 5))) * pen.patch_width
    weight = exp((nearby - at).length_squared() * -0.2)
    sum += (cells.get(pen.patch_at(nearby)) else Vec2.zero()) * weight
    total += weight
  }

  sum / total
}

// Damp air fogs the wax on the boards with a blue bloom, and beads on it where it's dampest.
pub fn with_mist(dry: Rgb, at: Vec2, map: Texture, scene: Scene) -> Rgb {
  // The map is blurred, so the least of a few samples keeps the blue from spilling past a hem.
  var damp: F32 = 1
  for offset in [vec2(1.6, 0), vec2(-1.6, 0), vec2(0, 1.6), vec2(0, -1.6)] {
    damp = min(damp, map.sample((at + offset) / pen.size).g)
  }

  if damp < 0.48 or not pen.contains(at) { return dry }

  drift = noise(at * 0.17 + scene.time * 0.2) * 0.25 + 0.75
  beads = scene.coverage(shapes.to_specks(at.rotate(vec2(0.57, 0.34)), 0.2) * 1.5)
    * smoothstep(0.62, 0.85, damp)
  dry.mix(rgb(0.1, 0.42, 0.68), smoothstep(0.48, 0.8, damp) * drift) + rgb(0.25, 0.32, 0.3) * beads
}

// The water at one place. `rim` is 1 at its edge and fades toward the middle, and `stain` is the
// damp wood around it.
pub data Puddle { coverage: F32 = 0, rim: F32 = 0, stain: F32 = 0, normal: Vec3 }

// Water is flat in the middle, and curves down at the rim.
pub fn puddle_at(at: Vec2, map: Texture, scene: Scene) -> Puddle {
  if map.sample(at / pen.size).r < 0.005 or not pen.contains(at) {
    return Puddle { normal: light.normal_of(Vec2.zero()) }
  }

  depth = depth_at(at, map)
  slope = (vec2(depth_at(at + vec2(0.3, 0), map), depth_at(at + vec2(0, 0.3), map)) - depth) / 0.3
  from_edge = depth / max(slope.length(), 0.03)
  (coverage, rim) = (scene.coverage(-from_edge), exp(-max(from_edge, 0) * 1.1))
  shiver = vec2(noise(at * 0.3 + scene.time * 0.5), noise(at * 0.3 - scene.time * 0.4)) - 0.5
  Puddle {
    coverage,
    rim,
    stain: smoothstep(-0.13, 0.02, depth),
    normal: light.normal_of((slope.normalize_or_zero() * rim * 1.5 + shiver * 0.25) * coverage),
  }
}

// It's above 0 in the water, and falls away at the fence.
fn depth_at(at: Vec2, map: Texture) -> F32 {
  wobble = (vec2(noise(at * 0.22), noise(at * 0.22 + 9.1)) - 0.5) * 1.6
  map.sample((at + wobble) / pen.size).r - 0.16 - (pen.keep_inside(at, 1) - at).length_squared()
}

// How the floor looks through the water. A puddle is a lens, which brightens its far side.
pub fn Puddle.over(self, below: Rgb, lit: Light) -> Rgb {
  lens = smoothstep(0.1, 0.7, -@normal.xy().dot(lit.toward.xy().normalize_or_zero()))
  through = below * rgb(0.42, 0.84, 1.6) * (0.9 + lens * 1.2 - @rim * @rim * 0.55)
  reflected = lit.on_flat(rgb(0.01, 0.05, 0.08)) + lit.glint(@normal, 90) * 1.5
  (below * (1 - @stain * 0.3)).mix(through + reflected, @coverage)
}

// Two rings spread from where each drop has landed.
pub fn draw_splashes(edit pass: RenderPass, splashes: [Splash], scene: Scene) {
  pass.draw_quads(
    gpu.Buffer.of(splashes),
    :alpha,
    splash => Quad.square(splash.at, 11),
    (pixel, splash) => {
      (distance, radius) = ((pixel.position_2d() - splash.at).length(), sqrt(splash.age) * 10)
      nearest_ring = min(abs(distance - radius), abs(distance - radius * 0.6))
      (rgb(0.5, 0.8, 1) * (scene.sun + scene.ambient)).with_alpha(
        smoothstep(0.5, 0.1, nearest_ring) * (1 - splash.age)
      )
    },
  )
}
