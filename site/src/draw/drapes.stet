// The cloths, as they're drawn: rippling meshes that bulge over the woodlice beneath them.
import gpu
import graphics { RenderPass, Texture }
import shading {
  Rgb, Rgba, Vec2, abs, cos, fract, mix, noise, rgb, rgba, saturate, sin, smoothstep, sqrt, vec2,
}
import ../room/air
import ../room/cloth { Cloth }
import ../rules/water { Water }
import ./figures { Figure }
import ./light { Light, Scene }
import ./patterns

// A cloth's mesh is this many squares each way. It reaches past the hem to hold a soft shadow.
const squares = 32
const overhang: F32 = 2.5

data Drape { cloth: Cloth, is_shadow: Bool, wetness: F32 = 0 }

// One point of a mesh, where it is on the cloth and where it shows on the floor.
data Point { on_cloth: Vec2, at: Vec2 }

// Draws a picture whose red is how high the woodlice hold up a cloth, and whose green is their
// silhouettes.
pub fn draw_relief(edit pass: RenderPass, lice: gpu.Buffer<Figure>) {
  pass.draw_quads(
    lice,
    :screen,
    louse => louse.quad(),
    (pixel, louse) => {
      outwardness = louse.outwardness(pixel.position_2d())
      rgba(smoothstep(1.8, -0.2, outwardness) * 0.8, smoothstep(1.1, 0.75, outwardness), 0, 0)
    },
  )
}

pub fn draw(
  edit pass: RenderPass,
  cloths: [Cloth],
  supply: Water,
  scene: Scene,
  lights: Texture,
  relief: Texture,
) {
  var layers = List<Drape>()
  for cloth in cloths {
    layers.push(Drape { cloth, is_shadow: true })
    layers.push(Drape { cloth, is_shadow: false, wetness: F32(air.wetness(supply, cloth)) / 100 })
  }

  drapes = gpu.Buffer.of(layers)
  pass.draw(
    :triangles,
    squares * squares * 6,
    layers.size,
    :alpha,
    (corner, layer) => {
      point = (try drapes.items().get(layer)).point(corner, scene)
      (scene.camera.project(point.at), point)
    },
    (_, point, layer) => {
      drape = try drapes.items().get(layer)
      if drape.is_shadow { return drape.shadow_at(point, scene) }
      drape.color_at(point, scene, scene.light_at(lights, point.at), relief)
    },
  )
}

// ## Its shape

// Each square is two triangles, and the bits of these masks say which of their corners are on its
// right side and which are on its bottom.
fn Drape.point(self, corner: Size, scene: Scene) -> Point {
  (square, which) = (u32.wrap(corner) / 6, u32.wrap(corner) % 6)
  column = square % squares + ((u32(0b110010) >> which) & 1)
  row = square / squares + ((u32(0b101100) >> which) & 1)
  on_cloth =
    (vec2(F32(column), F32(row)) * 2 / squares - 1) * (@cloth.pattern.half_size() + overhang)
  height = if @is_shadow { 1.3 + @cloth.lift * 15 } else { 0 }
  Point { on_cloth, at: shown_at(@cloth, on_cloth) + scene.sky.shadow() * height }
}

// Where a point of a cloth is seen. The parts that are far from the hand trail behind it, and when
// it's lifted they gather into folds and hang down.
pub fn shown_at(cloth: Cloth, on_cloth: Vec2) -> Vec2 {
  seed = on_cloth * 0.075 + cloth.rumple * 0.5
  loose = on_cloth + (vec2(noise(seed), noise(seed + 31.7)) - 0.5) * 2.6
  from_hand = cloth.pose.to_floor(loose) - cloth.pinch
  trail = (cloth.wake.to_floor(loose) - cloth.pose.to_floor(loose))
    * smoothstep(0, 60, from_hand.length()) * 0.5
  gathered = from_hand * (0.36 + sin(fold_angle(cloth, from_hand)) * 0.05)
    + vec2(0, from_hand.length() * 0.24)
  cloth.pinch + from_hand.mix(gathered, smoothstep(0, 1, cloth.lift)) + trail
}

// Folds fan out from the hand.
fn fold_angle(cloth: Cloth, from_hand: Vec2) -> F32 {
  angle = from_hand.y.atan2(from_hand.x + 0.0001)
  angle * 7 + sin(angle * 3 + cloth.rumple * 2) * 1.4
}

// The distance outside the hem, which was cut with pinking shears.
fn Drape.outside(self, on_cloth: Vec2, teeth: F32) -> F32 {
  beyond = on_cloth.abs() - @cloth.pattern.half_size()
  zigzag = (on_cloth / 1.5).map(x => abs(fract(x) - 0.5) - 0.25) * teeth
  max(beyond.x + zigzag.y, beyond.y + zigzag.x)
}

// How high the cloth stands, over its creases and over whoever is under it.
fn Drape.height(self, point: Point, scene: Scene, relief: Texture) -> F32 {
  along = point.on_cloth.rotate(vec2(0.8, 0.6)) + @cloth.rumple * 3
  wander = noise(along * 0.07) * 2.2
  crease = noise(along * vec2(0.035, 0.13) + wander) - 0.5
  lumps = relief.sample(scene.to_picture(point.at)).r * (1 - @cloth.lift)
  (1 - sqrt(crease * crease * 5 + 0.03)) * 1.9 * (1 - lumps * 0.6) + lumps * 2.1
}

fn Drape.fold_slope(self, point: Point) -> Vec2 {
  from_hand = @cloth.pose.to_floor(point.on_cloth) - @cloth.pinch
  outward = from_hand.normalize_or_zero()
  strain = max(@cloth.lift, saturate((@cloth.pose.at - @cloth.wake.at).length() / 8) * 0.6)
  outward.perpendicular() * (cos(fold_angle(@cloth, from_hand)) * strain * 1.2)
    - outward * (@cloth.lift * 0.4)
}

// ## Its color

// The hem always shows, so that it's plain where a see-through cloth ends.
fn Drape.clearness(self, point: Point, scene: Scene) -> F32 {
  scene.gaze.clearness(point.at) * smoothstep(-0.8, -2.4, @outside(point.on_cloth, 0))
    * (1 - @cloth.lift)
}

fn Drape.shadow_at(self, point: Point, scene: Scene) -> Rgba {
  softness = mix(1.1, overhang, @cloth.lift)
  depth = 0.66 - @cloth.lift * 0.2 - @clearness(point, scene) * 0.42
  light.shadow_color.with_alpha(
    smoothstep(softness, -softness, @outside(point.on_cloth, 0)) * depth
  )
}

fn Drape.color_at(self, point: Point, scene: Scene, lit: Light, relief: Texture) -> Rgba? {
  blur = scene.pixel * (1 + @cloth.lift * 1.5)
  coverage = smoothstep(blur, -blur, @outside(point.on_cloth, 1.5))
  if coverage == 0 { return none }

  height = @height(point, scene, relief)
  slope = vec2(
    @height(@beside(point, vec2(0.3, 0)), scene, relief) - height,
    @height(@beside(point, vec2(0, 0.3)), scene, relief) - height,
  ) / 0.3

  // The pattern slips over each bump, and the cotton is thin enough to show who's making it.
  printed = patterns.color_at(@cloth.pattern, point.on_cloth + vec2(0.1, 0.35) * height, blur)
  silhouette = relief.sample(scene.to_picture(point.at)).g * (1 - @cloth.lift)
  color = @soaked(printed, point.on_cloth) * weave(point.on_cloth, blur) * (0.7 - silhouette * 0.38)
  lit.on(color, light.normal_of(slope + @fold_slope(point)))
    .with_alpha(coverage * (1 - @clearness(point, scene) * 0.9))
}

// Damp spreads out from the middle, and deepens the colors.
fn Drape.soaked(self, dry: Rgb, on_cloth: Vec2) -> Rgb {
  outward = (on_cloth / @cloth.pattern.half_size()).length() * 0.6 + noise(on_cloth * 0.16) * 0.3
  dry.mix(
    dry * (dry * 0.3 + rgb(0.45, 0.52, 0.58)),
    smoothstep(-0.12, 0.12, @wetness - outward - 0.1),
  )
}

fn Drape.beside(self, point: Point, offset: Vec2) -> Point {
  Point {
    on_cloth: point.on_cloth + @cloth.pose.to_cloth(@cloth.pose.at + offset),
    at: point.at + offset,
  }
}

// Single threads fade out when they're too fine for the pixels, and only their slubs remain.
fn weave(on_cloth: Vec2, blur: F32) -> F32 {
  threads = sin(on_cloth.x * 11) * sin(on_cloth.y * 11) * smoothstep(0.12, 0.04, blur)
  slubs = noise(on_cloth * vec2(0.3, 3)) + noise(on_cloth * vec2(3, 0.3))
  0.88 + threads * 0.16 + slubs * 0.12
}
