// The crumbs, as they're drawn.
import gpu
import graphics { RenderPass, Texture }
import shading { Quad, Rgba, Vec2, abs, noise, sin, smoothstep, sqrt, srgb, vec2 }
import ../room/crumbs { Crumb }
import ./light { Light, Scene }
import ./shapes

const dough = srgb(0xe3b35e)
const crust = srgb(0xa9622a)
const chocolate = srgb(0x4a2817)

pub fn draw(edit pass: RenderPass, all: [Crumb], scene: Scene, lights: Texture) {
  morsels = all.map(crumb => Morsel {
    at: crumb.at,
    radius: 0.7 + 1.6 * sqrt(F32(crumb.bites) / crumbs.whole_crumb),
    // It bounces once as it lands.
    height: abs(sin(crumb.fall * 4.7)) * crumb.fall * crumb.fall * 9,
    seed: crumb.seed,
  })

  pass.draw_quads(
    gpu.Buffer.of(morsels),
    :premultiplied,
    morsel => Quad.square(morsel.at, 4.5 + morsel.height),
    (pixel, morsel) => {
      at = pixel.position_2d()
      morsel.color_at(at, scene, scene.light_at(lights, at))
    },
  )
}

data Morsel { at: Vec2, radius: F32, height: F32, seed: F32 }

// The distance outside the lump, or outside the specks that broke off it.
fn Morsel.outside(self, offset: Vec2) -> F32 {
  rough = noise(offset * 0.7 + @seed) * 0.55 + noise(offset.rotate(vec2(1.6, 1.3)) + @seed) * 0.16
  lump = offset.length() - @radius * (0.6 + rough)
  specks = shapes.to_specks(offset * 0.7 + @seed, 0.28) / 0.7
    + smoothstep(2.8, 4, offset.length()) * 0.5
    + @height
  min(lump, specks)
}

fn Morsel.color_at(self, at: Vec2, scene: Scene, lit: Light) -> Rgba {
  offset = (at - @at) / (1 + @height * 0.08)
  shadow = smoothstep(0.35, -0.25, @outside(at - @at - scene.sky.shadow() * (0.8 + @height)))
  bumps = vec2(noise(offset * 2.4 + @seed), noise(offset * 2.4 - @seed)) - 0.5
  normal = light.normal_of(bumps * 1.3 - offset / (@radius + 1) * 1.1)
  baked = dough.mix(crust, smoothstep(0.4, 0.8, noise(offset * 0.6 + @seed * 3)))
  chips = shapes.to_specks(offset * 0.55 + bumps * 0.15 + @seed, 0.28)
  color = baked.mix(chocolate, scene.coverage(chips / 0.55))
  (light.shadow_color.opaque() * (shadow * 0.6)).mix(
    lit.on(color, normal).opaque(),
    scene.coverage(@outside(offset)),
  )
}
