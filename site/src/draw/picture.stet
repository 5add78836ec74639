// Draws the world, from the floor up.
import browser
import gpu
import graphics { Frame, RenderPass, Texture }
import shading { black, transparent, vec2 }
import ../page/viewport { Viewport }
import ../world { World }
import ./fence
import ./floor
import ./light { Scene }

pub fn draw(canvas: HTMLCanvasElement, world: World, viewport: Viewport) {
  var frame = Frame.new(canvas)
  is_turned = viewport.is_turned()
  (width, height) = if is_turned {
    (frame.height, frame.width)
  } else {
    (frame.width, frame.height)
  }

  camera = viewport.camera()
  scene = Scene.new(camera, camera.size.x / F32(width), world.seconds())

  // Light has soft edges, so a small picture of it is enough.
  lights = frame.render_to_texture(512, 320, transparent, (edit pass) => {
    pass.camera = camera
    pass.fill(pixel => scene.direct_light(pixel.position_2d()))
  })

  room = frame.render_to_texture(width, height, transparent, (edit pass) => {
    pass.camera = camera
    draw_floor(edit pass, scene, lights)
    draw_fence(edit pass, scene, lights)
  })

  frame.render_to_screen(black, (edit pass) => pass.fill(pixel => {
    uv = if is_turned { vec2(pixel.uv.y, 1 - pixel.uv.x) } else { pixel.uv }
    vignette = 1.08 - (uv - 0.5).length_squared() * 0.5
    (pixel.sample(room, uv).rgb() * vignette).map(film_curve)
  }))
}

// Lets bright colors fade gently toward white.
fn film_curve(amount: F32) -> F32 { amount / (1 + amount.powi(4)).pow(0.25) }

fn draw_floor(edit pass: RenderPass, scene: Scene, lights: Texture) {
  pass.fill(pixel => {
    at = pixel.position_2d()
    scene.light_at(lights, at).on_flat(floor.color_at(at, scene))
  })
}

fn draw_fence(edit pass: RenderPass, scene: Scene, lights: Texture) {
  blocks = gpu.Buffer.of(fence.blocks())
  pass.draw_quads(
    blocks,
    :alpha,
    block => block.quad(),
    (pixel, block) => block.shadow_at(pixel.position_2d(), scene),
  )
  pass.draw_quads(
    blocks,
    :alpha,
    block => block.quad(),
    (pixel, block) => {
      at = pixel.position_2d()
      block.color_at(at, scene, scene.light_at(lights, at))
    },
  )
}
