// What's printed on each kind of cloth. `blur` is the width of a pixel, for smooth edges.
import math { tau }
import shading { Rgb, Vec2, abs, cos, floor, fract, modulo, smoothstep, srgb, vec2 }
import ../room/cloth { Pattern }

pub const cotton = srgb(0xf6efe0)
const cherry = srgb(0xc9302f)
const teal = srgb(0x22878c)
const rose = srgb(0xd9708f)
const leaf = srgb(0x4f8a4c)
const gold = srgb(0xf3bf3e)
const cornflower = srgb(0x4a78c4)
const midnight = srgb(0x3a3f85)
const moss = srgb(0x3d7a52)

pub fn color_at(pattern: Pattern, at: Vec2, blur: F32) -> Rgb {
  match pattern {
    :gingham => gingham(at, blur)
    :dots => teal.mix(cotton, inside(staggered(at, 6).length() - 1.3, blur))
    :daisies => daisies(at, blur)
    :stripes => stripes(at.y, blur)
    :stars => stars(at, blur)
    :tartan => tartan_thread(at.x, blur).mix(tartan_thread(at.y, blur), 0.5)
  }
}

fn inside(distance: F32, blur: F32) -> F32 { smoothstep(blur, -blur, distance) }

// Stripes of this width, which repeat every `period` and have one centered on 0.
fn band(x: F32, period: F32, width: F32, blur: F32) -> F32 {
  inside(abs(modulo(x + period / 2, period) - period / 2) - width / 2, blur)
}

// The offset from the nearest motif, when each row of them is shifted by half a space.
fn staggered(at: Vec2, spacing: F32) -> Vec2 {
  cell = at / spacing
  (vec2(fract(cell.x + floor(cell.y) * 0.5), fract(cell.y)) - 0.5) * spacing
}

fn gingham(at: Vec2, blur: F32) -> Rgb {
  dye = (band(at.x, 6, 3, blur) + band(at.y, 6, 3, blur)) / 2
  cotton.mix(cherry, dye * (1.7 - dye * 0.7))
}

fn daisies(at: Vec2, blur: F32) -> Rgb {
  offset = staggered(at, 9)
  petals = offset.length() - 1.7 - abs(cos(offset.y.atan2(offset.x + 0.0001) * 4)) * 1.1
  sprig = ((staggered(at + vec2(4.5, 0), 9).rotate(vec2(0.8, 0.6))) * vec2(0.5, 1.1)).length() - 0.6
  rose
    .mix(leaf, inside(sprig, blur))
    .mix(cotton, inside(petals, blur * 1.5))
    .mix(gold, inside(offset.length() - 0.95, blur))
}

fn stripes(y: F32, blur: F32) -> Rgb {
  cotton.mix(cornflower, band(y, 4.5, 2.6, blur)).mix(gold, band(y, 4.5, 0.5, blur))
}

fn stars(at: Vec2, blur: F32) -> Rgb {
  offset = staggered(at, 8)
  angle = abs(modulo(offset.x.atan2(0.0001 - offset.y) + tau / 10, tau / 5) - tau / 10)
  star = offset.length() * cos(angle - 1.2) - 0.8
  speck = staggered(at + vec2(4, 0), 8).length() - 0.35
  midnight.mix(gold, inside(star, blur)).mix(cotton, inside(speck, blur))
}

fn tartan_thread(x: F32, blur: F32) -> Rgb {
  moss
    .mix(midnight * 0.6, band(x, 10, 4, blur))
    .mix(cherry, band(x, 10, 0.9, blur))
    .mix(gold, band(x + 5, 10, 0.5, blur))
}
