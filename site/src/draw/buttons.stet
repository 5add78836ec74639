// The buttons that join cloths.
import gpu
import graphics { RenderPass, Texture }
import shading { Quad, Rgba, Vec2, direction, smoothstep, srgb, vec2 }
import ../room/fort { Fort }
import ./drapes
import ./light { Light, Scene }
import ./patterns
import ./shapes

const radius: F32 = 2.9
const enamel = srgb(0x2f9fc4)

data Disc { at: Vec2, turn: Vec2 }

pub fn draw(edit pass: RenderPass, fort: Fort, scene: Scene, lights: Texture) {
  discs = fort.buttons.filter(button => fort.is_showing(button)).filter_map(button => {
    cloth = try fort.find(button.upper.cloth)
    Disc { at: drapes.shown_at(cloth, button.upper.on_cloth), turn: direction(cloth.pose.angle) }
  })

  pass.draw_quads(
    gpu.Buffer.of(discs),
    :premultiplied,
    disc => Quad.square(disc.at, radius + 1.5),
    (pixel, disc) => {
      at = pixel.position_2d()
      disc.color_at(at - disc.at, scene, scene.light_at(lights, at))
    },
  )
}

// It has a rounded rim and a dished middle, with a cross of thread through its four holes.
fn Disc.color_at(self, offset: Vec2, scene: Scene, lit: Light) -> Rgba {
  outward = offset.length() / radius
  rise = smoothstep(0.5, 0.68, outward) * (0.85 - outward) * 7 + outward * 0.2
  normal = light.normal_of(offset.normalize_or_zero() * rise)
  glazed = lit.on(enamel * 0.8, normal) + lit.glint(normal, 40) * 0.5

  quarter = shapes.unrotate(offset, @turn).abs()
  hole = scene.coverage((quarter - 0.62).length() - 0.36)
  thread = scene.coverage(shapes.to_line(quarter, Vec2.zero(), vec2(0.6, 0.6)) - 0.17)
  face = (glazed * (1 - hole * 0.85)).mix(lit.on_flat(patterns.cotton * 0.7), thread)

  shadow = smoothstep(0.5, -0.4, (offset - scene.sky.shadow() * 0.9).length() - radius)
  (light.shadow_color.opaque() * (shadow * 0.6)).mix(
    face.opaque(),
    scene.coverage(offset.length() - radius),
  )
}
