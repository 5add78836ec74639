// The room's light. Everything is colored by the same light, which makes it look like one place.
import graphics { Texture }
import shading { Camera2d, Rgb, Vec2, Vec3, rgb, smoothstep }
import ../page/gaze { Gaze }
import ../room/sky { Sky }

pub const shadow_color = rgb(0.025, 0.012, 0.03)

// What every shader needs to know about the frame. `pixel` is one pixel's width on the floor.
pub data Scene {
  camera: Camera2d,
  pixel: F32,
  time: F32,
  gaze: Gaze,
  sky: Sky,
  sun: Rgb,
  ambient: Rgb,
}

pub fn Scene.new(camera: Camera2d, pixel: F32, seconds: F64, gaze: Gaze) -> Scene {
  sky = Sky.at(seconds)
  low_sun = max(smoothstep(0.58, 0.76, sky.phase), smoothstep(0.12, 0.02, sky.phase))
  sun = rgb(0.96, 0.86, 0.64)
    .mix(rgb(1.15, 0.66, 0.3), low_sun)
    .mix(rgb(0.07, 0.19, 0.68), sky.night)
  ambient =
    rgb(0.52, 0.46, 0.52).mix(rgb(0.33, 0.28, 0.4), low_sun).mix(rgb(0.055, 0.075, 0.28), sky.night)

  // An F32 loses its fractions as it grows, so the clock starts again each hour.
  Scene { camera, pixel, time: F32(seconds.floor_mod(3600.0)), gaze, sky, sun, ambient }
}

// Where a place is in a picture that was drawn through the scene's camera.
pub fn Scene.to_picture(self, at: Vec2) -> Vec2 { (at - @camera.top_left) / @camera.size }

// How much of a pixel lies inside a shape, given its distance outside the outline.
pub fn Scene.coverage(self, outside: F32) -> F32 { smoothstep(@pixel, -@pixel, outside) }

// The light that reaches one place.
pub data Light { direct: Rgb, ambient: Rgb, toward: Vec3 }

// `lights` is a picture of the direct light.
pub fn Scene.light_at(self, lights: Texture, at: Vec2) -> Light {
  Light {
    direct: lights.sample(@to_picture(at)).rgb(),
    ambient: @ambient,
    toward: Vec3.of(@sky.shadow() * -1, 1).normalize_or_zero(),
  }
}

pub fn Light.on_flat(self, color: Rgb) -> Rgb { color * (@direct + @ambient) }

// A normal's z points up from the floor.
pub fn Light.on(self, color: Rgb, normal: Vec3) -> Rgb {
  facing = max(normal.dot(@toward), 0) / @toward.z
  color * (@direct * facing + @ambient * (0.35 + 0.3 * normal.z + 0.35 * facing))
}

// The window's reflection in a shiny surface. A greater `polish` makes it smaller.
pub fn Light.glint(self, normal: Vec3, polish: F32) -> Rgb {
  halfway = (@toward + Vec3.of(Vec2.zero(), 1)).normalize_or_zero()
  (@direct + @ambient * 0.4) * max(normal.dot(halfway), 0.001).pow(polish)
}

// The normal of a surface that rises by this much for each unit across and down.
pub fn normal_of(slope: Vec2) -> Vec3 { Vec3.of(slope * -1, 1).normalize_or_zero() }
