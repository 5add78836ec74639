// Draws the world, from the floor up.
import browser
import gpu
import graphics { Frame }
import shading { black, transparent, vec2 }
import ../page/gaze { Gaze }
import ../page/viewport { Viewport }
import ../world { World }
import ./biscuit
import ./buttons
import ./drapes
import ./fence
import ./figures
import ./floor
import ./garland
import ./light { Scene }
import ./sunbeam
import ./wetness

pub fn draw(canvas: HTMLCanvasElement, world: World, viewport: Viewport, gaze: Gaze) {
  var frame = Frame.new(canvas)
  is_turned = viewport.is_turned()
  (width, height) = if is_turned {
    (frame.height, frame.width)
  } else {
    (frame.width, frame.height)
  }

  camera = viewport.camera()
  scene = Scene.new(camera, camera.size.x / F32(width), world.seconds(), gaze)
  lice = gpu.Buffer.of(figures.of(world.lice, world.water))

  // Light and lumps have soft edges, so small pictures of them are enough.
  lights = frame.render_to_texture(768, 480, transparent, (edit pass) => {
    pass.camera = camera
    sunbeam.draw_light(edit pass, scene)
    garland.draw_light(edit pass, scene)
  })

  relief = frame.render_to_texture(1024, 640, transparent, (edit pass) => {
    pass.camera = camera
    drapes.draw_relief(edit pass, lice)
  })

  wet_map = wetness.draw_map(edit frame, world.water)
  room = frame.render_to_texture(width, height, transparent, (edit pass) => {
    pass.camera = camera
    floor.draw(edit pass, wet_map, scene, lights)
    biscuit.draw(edit pass, world.crumbs.all, scene, lights)
    figures.draw(edit pass, lice, scene, lights)
    fence.draw(edit pass, scene, lights)
    garland.draw(edit pass, scene)
    drapes.draw(edit pass, world.fort.cloths, world.water, scene, lights, relief)
    buttons.draw(edit pass, world.fort, scene, lights)
    wetness.draw_splashes(edit pass, world.dropper.splashes, scene)
    figures.draw_ring(edit pass, scene)
    sunbeam.draw_motes(edit pass, scene)
  })

  frame.render_to_screen(black, (edit pass) => pass.fill(pixel => {
    uv = if is_turned { vec2(pixel.uv.y, 1 - pixel.uv.x) } else { pixel.uv }
    vignette = 1.08 - (uv - 0.5).length_squared() * 0.5
    (pixel.sample(room, uv).rgb() * vignette).map(film_curve)
  }))
}

// Lets bright colors fade gently toward white.
fn film_curve(amount: F32) -> F32 { amount / (1 + amount.powi(4)).pow(0.25) }
