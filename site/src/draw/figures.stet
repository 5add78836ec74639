// The woodlice, as they're drawn. Their shapes are worked out in body units, where the head is at
// x = 1 and the tail at x = -1.
import gpu
import graphics { RenderPass, Texture }
import shading {
  Quad, Rgb, Rgba, Vec2, Vec3, abs, direction, floor, fract, gray, mix, noise, random, round,
  saturate, sign, sin, smoothstep, sqrt, srgb, vec2,
}
import ../room/louse { Louse }
import ../rules/mind
import ../rules/water { Water }
import ./light { Light, Scene }
import ./shapes

const slate = srgb(0x474a5c)
const umber = srgb(0x5e4a42)
const tangerine = srgb(0xc8602a)
const cream = srgb(0xe6dcc4)
const dust = srgb(0xa9a49c)
const leg_color = srgb(0x8a7666)

// `scale` is one body unit on the floor. `moisture` and `alertness` run from 0 to 1.
pub data Figure {
  at: Vec2,
  forward: Vec2,
  scale: F32,
  bend: F32,
  curl: F32,
  stride: F32,
  alertness: F32,
  moisture: F32,
  color: Rgb,
  speckles: Rgb,
  seed: F32,
}

// Walkers come last, so that they're drawn on top of the sleepers that they climb over.
pub fn of(lice: [Louse], supply: Water) -> List<Figure> {
  lice.sorted_by(louse => louse.activity.is_walking()).map(louse => figure(louse, supply))
}

fn figure(louse: Louse, supply: Water) -> Figure {
  (color, speckles) = match louse.id % 24 {
    7 => (tangerine, srgb(0xe8a050))
    14 => (cream, srgb(0x2a2630))
    else => (slate.mix(umber, random(louse.id).powi(2)), srgb(0xa89c6c))
  }

  Figure {
    at: louse.at,
    forward: louse.forward(),
    scale: louse.length / 2,
    bend: louse.swerve * 0.06,
    curl: smoothstep(0, 1, louse.curl),
    stride: louse.stride,
    alertness: saturate(louse.speed / 4),
    moisture: F32(louse.needs(supply).water) / mind.full_body,
    color,
    speckles,
    seed: F32(louse.id) * 7.3,
  }
}

pub fn draw(edit pass: RenderPass, lice: gpu.Buffer<Figure>, scene: Scene, lights: Texture) {
  pass.draw_quads(
    lice,
    :premultiplied,
    louse => louse.quad(),
    (pixel, louse) => {
      at = pixel.position_2d()
      louse.color_at(at, scene, scene.light_at(lights, at))
    },
  )
}

// A chalk ring picks out the woodlouse that's being watched.
pub fn draw_ring(edit pass: RenderPass, scene: Scene) {
  pass.draw_quads(
    gpu.Buffer.of([scene.gaze.watching]),
    :alpha,
    lens => Quad.square(lens.at, lens.radius * 0.7),
    (pixel, lens) => {
      from_ring = abs((pixel.position_2d() - lens.at).length() - lens.radius * 0.56)
      gray(1.6).with_alpha(scene.coverage(from_ring - lens.radius * 0.028))
    },
  )
}

pub fn Figure.quad(self) -> Quad { Quad.square(@at, @scale * 2) }

fn Figure.to_body(self, at: Vec2) -> Vec2 {
  straight = shapes.unrotate(at - @at, @forward) / @scale
  vec2(straight.x, straight.y - @bend * straight.x * straight.x)
}

// How far out a point is, from 0 in the middle of the back to 1 at the edge of the shell.
pub fn Figure.outwardness(self, at: Vec2) -> F32 { @outwardness_on_body(@to_body(at)) }

fn Figure.half_size(self) -> Vec2 { vec2(1, 0.56).mix(vec2(0.62, 0.62), @curl) }

fn Figure.outwardness_on_body(self, on_body: Vec2) -> F32 {
  (power, unit) = (mix(2.5, 2, @curl), on_body.abs() / @half_size() + 0.0001)
  (unit.x.pow(power) + unit.y.pow(power)).pow(1 / power)
}

// The shell lies over the limbs, which lie over the shadow.
fn Figure.color_at(self, at: Vec2, scene: Scene, lit: Light) -> Rgba {
  on_body = @to_body(at)
  shadow = smoothstep(1.35, 0.75, @outwardness(at - scene.sky.shadow() * (@scale * 0.36)))
  limbs = scene.coverage(min(@to_legs(on_body), @to_antennae(on_body, scene.time)) * @scale)
  below = (light.shadow_color.opaque() * (shadow * 0.62)).mix(
    lit.on_flat(leg_color.mix(@color, 0.6)).opaque(),
    limbs * (1 - @curl),
  )

  // Each plate flares toward its back edge, which gives the outline its teeth.
  plate = @plate_at(on_body)
  outwardness =
    @outwardness_on_body(on_body) + (0.6 - fract(plate)) * 0.13 * abs(on_body.y) * (1 - @curl)
  below.mix(@shell(on_body, plate, lit).opaque(), scene.coverage((outwardness - 1) * @scale * 0.6))
}

// The plates count from 0 at the head. They sweep back at the sides, and narrow toward the tail.
fn Figure.plate_at(self, on_body: Vec2) -> F32 {
  unit = on_body / @half_size()
  swept = 1 - unit.x - unit.y * unit.y * (0.13 - unit.x * 0.14)
  flat = swept * 4.6 + max(swept - 1.6, 0) * 4.5
  rolled = 3.5 - unit.x.atan2(sqrt(max(1 - unit.length_squared(), 0.001))) * 2.2
  mix(flat, rolled, @curl)
}

fn Figure.shell(self, on_body: Vec2, plate: F32, lit: Light) -> Rgb {
  unit = on_body / @half_size()
  rim = saturate(@outwardness_on_body(on_body))
  tilt = vec2(unit.x * abs(unit.x) * 0.8 + (0.55 - fract(plate)) * 0.5, unit.y * 0.95)
  normal = Vec3.of(tilt.rotate(@forward), sqrt(1.1 - rim * rim)).normalize_or_zero()

  speckle = smoothstep(0.66, 0.78, noise(vec2(floor(plate) * 3.7 + plate + @seed, unit.y * 4.5)))
  pale_edge = max(smoothstep(0.72, 0.95, fract(plate)) * 0.2, smoothstep(0.82, 1, rim) * 0.22)
  seam = smoothstep(0.3, 0, fract(plate))
  eye = smoothstep(0.08, 0.05, (vec2(on_body.x, abs(on_body.y)) - vec2(0.88, 0.2)).length())

  // A moist shell is dark and glossy, and a dry one turns dusty.
  color = @color
    .mix(@speckles, speckle * 0.55)
    .mix(cream * 0.5, pale_edge)
    .mix(dust, smoothstep(0.55, 0.05, @moisture) * 0.65)
  gloss = lit.glint(normal, 26) * (0.06 + 0.3 * @moisture)
  (lit.on(color, normal) + gloss) * (1 - seam * 0.7) * (1 - eye * 0.9)
}

// There are seven pairs of legs, and a wave runs along them. Two prongs stick out behind.
fn Figure.to_legs(self, on_body: Vec2) -> F32 {
  at = vec2(on_body.x, abs(on_body.y))
  pair = round(at.x / (0.2 + max(at.y - 0.4, 0) * 0.2)).clamp(-3, 3)
  swing = sin(@stride * 3 + pair * 1.9 + sign(on_body.y) * 1.57) * 0.08
  foot = vec2(pair * 0.26 + swing, mix(0.6, 0.78, @alertness) - pair * pair * 0.01)
  leg = shapes.to_line(at, vec2(pair * 0.2, 0.4), foot)
  prong = shapes.to_line(at, vec2(-0.9, 0.1), vec2(-1.16, 0.17))
  min(leg - 0.026, prong - 0.032)
}

// A walker taps ahead with its antennae, and a sleeper folds them back.
fn Figure.to_antennae(self, on_body: Vec2, time: F32) -> F32 {
  at = vec2(on_body.x, abs(on_body.y))
  phase = @seed + sign(on_body.y) * 1.3
  tap = mix(sin(time * 1.3 + phase) * 0.12, sin(time * 11 + phase) * 0.3, @alertness)
  root = vec2(0.92, 0.13)
  elbow = root + direction(mix(1.15, 0.8, @alertness) + tap * 0.6) * 0.4
  tip = elbow + direction(mix(1.9, 0.15, @alertness) + tap) * 0.42
  min(shapes.to_line(at, root, elbow) - 0.034, shapes.to_line(at, elbow, tip) - 0.022)
}
