// The painted toy blocks that keep the woodlice in.
import gpu
import graphics { RenderPass, Texture }
import shading { Quad, Rgb, Rgba, Vec2, direction, noise, random, smoothstep, srgb, vec2 }
import ../room/pen
import ./light { Light, Scene }
import ./shapes

const thickness: F32 = 5
const height: F32 = 2.6
const bare_wood = srgb(0xf0dcb4)
const paints = [srgb(0xd9503f), srgb(0xf0b93a), srgb(0x4f9a6a), bare_wood, srgb(0x4a86c0)]

// `along` is the direction of its long side, and `half` is half of its length and of its width.
data Block { at: Vec2, along: Vec2, half: Vec2, paint: Rgb }

pub fn draw(edit pass: RenderPass, scene: Scene, lights: Texture) {
  blocks = gpu.Buffer.of(lay_blocks())
  pass.draw_quads(
    blocks,
    :alpha,
    block => block.quad(),
    (pixel, block) => block.shadow_at(pixel.position_2d(), scene),
  )
  pass.draw_quads(
    blocks,
    :alpha,
    block => block.quad(),
    (pixel, block) => {
      at = pixel.position_2d()
      block.color_at(at, scene, scene.light_at(lights, at))
    },
  )
}

fn lay_blocks() -> List<Block> {
  (near, far) = (-thickness / 2, pen.size + thickness / 2)
  var laid = List<Block>()
  lay_row(edit laid, vec2(-thickness, near), vec2(pen.size.x, near), 11)
  lay_row(edit laid, vec2(far.x, -thickness), vec2(far.x, pen.size.y), 7)
  lay_row(edit laid, vec2(pen.size.x + thickness, far.y), vec2(0, far.y), 11)
  lay_row(edit laid, vec2(near, pen.size.y + thickness), vec2(near, 0), 7)
  laid
}

// A child laid them, so none is quite straight.
fn lay_row(edit laid: List<Block>, from: Vec2, to: Vec2, count: Size) {
  span = (to - from) / F32(count)
  for k in 0..count {
    number = laid.size
    laid.push(Block {
      at: from + span * (F32(k) + 0.5),
      along: span.normalize_or_zero().rotate(direction((random(number) - 0.5) * 0.08)),
      half: vec2(span.length() / 2 - 0.2, thickness / 2),
      paint: paints[(number * 2 + number / 7) % paints.size],
    })
  }
}

// The quad leaves room for the shadow.
fn Block.quad(self) -> Quad {
  Quad {
    center: @at,
    across: @along * (@half.x + height + 1),
    down: @along.perpendicular() * (@half.y + height + 1),
  }
}

fn Block.on_top(self, at: Vec2) -> Vec2 { shapes.unrotate(at - @at, @along) }

fn Block.distance_to(self, at: Vec2) -> F32 { shapes.to_box(@on_top(at), @half, 0.7) }

fn Block.shadow_at(self, at: Vec2, scene: Scene) -> Rgba {
  reach = scene.sky.shadow() * height
  outside = min(@distance_to(at - reach * 0.3), @distance_to(at - reach * 0.8))
  light.shadow_color.with_alpha(smoothstep(0.8, -0.8, outside) * 0.55)
}

fn Block.color_at(self, at: Vec2, scene: Scene, lit: Light) -> Rgba {
  outside = @distance_to(at)
  outward =
    vec2(@distance_to(at + vec2(0.1, 0)) - outside, @distance_to(at + vec2(0, 0.1)) - outside) * 10
  normal = light.normal_of(outward * (smoothstep(-0.8, 0, outside) * -1.4))

  // The paint has worn off the edges, and the grain shows through it.
  wear = smoothstep(0.1, 0.3, noise(at * 0.9) * 0.75 + outside * 0.9 - 0.1)
  grain = noise(@on_top(at) * vec2(0.15, 2.5) + @at)
  color = @paint.mix(bare_wood, wear * 0.8) * (0.8 + grain * 0.16)
  (lit.on(color, normal) + lit.glint(normal, 30) * 0.12).with_alpha(scene.coverage(outside))
}
