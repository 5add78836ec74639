// The light from the window, the shadow of a tree outside it, and the dust that floats in it.
import gpu
import graphics { RenderPass }
import shading { Quad, Vec2, abs, direction, gray, modulo, random, sin, smoothstep, vec2 }
import ../room/pen
import ./light { Scene }

const leaves_per_twig = 9
const mote_count = 110

// A twig reaches in from a corner of the window, and curves as it goes.
data Twig { root: Vec2, angle: F32, curve: F32 }

const twigs = [
  Twig { root: vec2(176, -14), angle: 2.75, curve: 0.02 },
  Twig { root: vec2(182, -6), angle: 2.45, curve: -0.07 },
  Twig { root: vec2(158, -22), angle: 2.7, curve: 0.05 },
  Twig { root: vec2(-20, 108), angle: -0.45, curve: 0.06 },
  Twig { root: vec2(-18, 104), angle: -0.9, curve: -0.05 },
]

// The shadow of a leaf or of a piece of stem.
data Blade { base: Vec2, span: Vec2, is_stem: Bool }

// Draws the direct light that falls on the floor.
pub fn draw_light(edit pass: RenderPass, scene: Scene) {
  pass.fill(pixel => scene.sun * scene.sky.beam(pixel.position_2d()))

  var blades = List<Blade>()
  for twig in twigs { twig.add_blades(edit blades, scene) }
  pass.draw_quads(
    gpu.Buffer.of(blades),
    :multiply,
    blade => Quad.stroke(blade.base, blade.base + blade.span, 4),
    (pixel, blade) => gray(1 - blade.shade_at(pixel.position_2d()) * 0.8).opaque(),
  )
}

fn Twig.add_blades(self, edit blades: List<Blade>, scene: Scene) {
  var at = @root + vec2(scene.sky.slant * 14, 0)
  for k in 0..leaves_per_twig {
    along = F32(k)
    angle = @angle + along * (@curve + sin(scene.time * 0.8 + @angle * 9) * 0.012)
    flutter = sin(scene.time * 1.9 + along * 2.3 + @angle * 5) * 0.12
    side: F32 = if k == leaves_per_twig - 1 { 0 } else if k % 2 == 0 { 0.85 } else { -0.85 }
    stem = direction(angle) * 4.6
    blades.push(Blade { base: at, span: stem, is_stem: true })
    at += stem
    blades.push(Blade {
      base: at,
      span: direction(angle + side + flutter) * (12 - along * 0.4),
      is_stem: false,
    })
  }
}

fn Blade.shade_at(self, at: Vec2) -> F32 {
  along = ((at - @base).dot(@span) / @span.length_squared()).clamp(0, 1)
  half_width = if @is_stem { 0.1 } else { along * (1 - along) * (1.3 - along * 0.6) * 11 }
  smoothstep(0.6, -0.5, (at - @base - @span * along).length() - half_width)
}

// Motes have no state, since the time alone says where each one is.
pub fn draw_motes(edit pass: RenderPass, scene: Scene) {
  motes = gpu.Buffer.filled_by(mote_count, k => {
    (x, y, size) = (random(k), random(k + 500), random(k + 1000))
    eddy = direction(scene.time * (0.1 + size * 0.2) + x * 90) * 6
    drift = vec2(modulo(x + scene.time / 180, 1), y) * (pen.size + vec2(60, 0)) - vec2(30, 0)
    Mote { at: drift + eddy, radius: 0.2 + size.powi(4) * 0.6, phase: y * 70 }
  })

  pass.draw_quads(
    motes,
    :add,
    mote => Quad.square(mote.at, mote.radius),
    (pixel, mote) => {
      twinkle = abs(sin(scene.time * 0.6 + mote.phase)).powi(3)
      softness = smoothstep(0.5, 0.1, (pixel.uv - 0.5).length())
      scene.sun.with_alpha(softness * twinkle * scene.sky.beam(mote.at) * 0.14 / mote.radius)
    },
  )
}

data Mote { at: Vec2, radius: F32, phase: F32 }
