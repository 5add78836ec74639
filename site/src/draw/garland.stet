// A string of fairy lights along the fence, which comes on at dusk.
import gpu
import graphics { RenderPass }
import shading { Quad, Rgb, Rgba, Vec2, direction, exp, gray, random, rgb, sin, smoothstep, vec2 }
import ../room/pen
import ./light { Scene }
import ./shapes

const bulb_count = 36
const pool_radius: F32 = 34
const tints = [rgb(1, 0.6, 0.18), rgb(1, 0.3, 0.25), rgb(1, 0.72, 0.32), rgb(0.35, 0.8, 0.6)]

// The wire runs on to the next bulb at `next`.
data Bulb { at: Vec2, next: Vec2, tint: Rgb, power: F32 }

fn bulbs(scene: Scene) -> gpu.Buffer<Bulb> {
  is_on = smoothstep(0.15, 0.5, scene.sky.night)
  gpu.Buffer.of(List.filled_by(bulb_count, k => Bulb {
    at: place_of(k),
    next: place_of((k + 1) % bulb_count),
    tint: tints[k % tints.size],
    power: is_on * (0.8 + sin(scene.time * 1.2 + F32(k) * 2.4) * 0.2),
  }))
}

// There are eleven bulbs to each long side, and seven to each short one.
fn place_of(bulb: Size) -> Vec2 {
  (corner, span) = (vec2(-2.5, -2.5), pen.size + 5)
  step = F32(bulb % 18)
  on_first_half = vec2(min(step / 11, 1), max(step - 11, 0) / 7)
  share = if bulb < 18 { on_first_half } else { vec2(1, 1) - on_first_half }
  corner + span * share + direction(random(bulb) * 6.3) * 1.1
}

// Adds each bulb's pool of light to the picture of the direct light.
pub fn draw_light(edit pass: RenderPass, scene: Scene) {
  if scene.sky.night == 0 { return }
  pass.draw_quads(
    bulbs(scene),
    :add,
    bulb => Quad.square(bulb.at, pool_radius),
    (pixel, bulb) => {
      distance = (pixel.position_2d() - bulb.at).length()
      bulb.tint.with_alpha(
        bulb.power * smoothstep(pool_radius, 0, distance) * 0.8 / (1 + distance * distance * 0.018)
      )
    },
  )
}

pub fn draw(edit pass: RenderPass, scene: Scene) {
  string = bulbs(scene)
  pass.draw_quads(
    string,
    :alpha,
    bulb => Quad.stroke(bulb.at, bulb.next, 2),
    (pixel, bulb) => { bulb.wire_at(pixel.position_2d(), scene) },
  )
  pass.draw_quads(
    string,
    :premultiplied,
    bulb => Quad.square(bulb.at, 5),
    (pixel, bulb) => { bulb.color_at(pixel.position_2d() - bulb.at, scene) },
  )
}

// The wire snakes a little between one bulb and the next.
fn Bulb.wire_at(self, at: Vec2, scene: Scene) -> Rgba {
  span = @next - @at
  wave = sin((at - @at).dot(span) / span.length_squared() * 6.283) * 0.8
  distance = shapes.to_line(at + span.normalize_or_zero().perpendicular() * wave, @at, @next)
  (rgb(0.04, 0.09, 0.05) * (scene.sun + scene.ambient)).with_alpha(scene.coverage(distance - 0.13))
}

fn Bulb.color_at(self, offset: Vec2, scene: Scene) -> Rgba {
  shine = smoothstep(0.45, 0.1, (offset + vec2(0.2, 0.35)).length())
  glass = (@tint * 0.4 + gray(0.15 + shine * 0.6)) * (scene.sun + scene.ambient)
  coverage = scene.coverage(offset.length() - 0.95)
  halo = @tint * (exp(offset.length() * -0.8) * smoothstep(5, 3, offset.length()) * 3)
  (glass * coverage + (halo + gray(coverage * 0.6)) * @power).with_alpha(coverage)
}
