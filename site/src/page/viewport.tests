fn staged(width: F32, height: F32) -> Viewport {
  var viewport = Viewport()
  viewport.resize(vec2(width + 200, height + 50), vec2(0, 50), vec2(width, height))
  viewport
}

test "the whole pen is on the stage, whether that's wide or tall" {
  (width, height) = each((F32(900), F32(500)), (F32(380), F32(640)))
  viewport = staged(width, height)
  for corner in [vec2(0, 0), pen.size] {
    shown = viewport.to_window(corner)
    expect 0 < shown.x < width and 50 < shown.y < height + 50
    expect (viewport.to_floor(shown) - corner).length() < 0.01
  }
}

test "a tall stage has the pen's left end at its top" {
  viewport = staged(380, 640)

  // The width decides the scale, which is 380 / 114, and the end is 80 units above the middle.
  expect (viewport.to_window(vec2(0, 50)) - vec2(190, 103.3)).length() < 0.1
}

test "a place's margins run to the stage's edges, and not the window's" {
  viewport = staged(900, 500)
  expect viewport.margins(vec2(100, 80)) == Margins { left: 100, right: 800, top: 30, bottom: 470 }
  expect viewport.margins(vec2(950, 10)) == Margins { left: 950, right: -50, top: -40, bottom: 540 }
}

test "zooming keeps the floor still under the pointer, and zooming out shows the whole pen again" {
  (width, height) = each((F32(900), F32(500)), (F32(380), F32(640)))
  var viewport = staged(width, height)
  pointer = viewport.to_window(vec2(40, 30))
  viewport.follow(pointer, pointer, 3)
  expect viewport.zoom == 3 and (viewport.to_floor(pointer) - vec2(40, 30)).length() < 0.01

  viewport.follow(pointer, vec2(0, 0), 0)
  expect viewport.camera() == staged(width, height).camera()
}

test "at any zoom, the view can bring a place just over the fence onto the stage" {
  (width, height) = each((F32(900), F32(500)), (F32(380), F32(640)), (F32(24), F32(20)))
  var viewport = staged(width, height)
  viewport.follow(Vec2.zero(), Vec2.zero(), each(F32(1), 1.01, 1.5, 5))
  zoom = viewport.zoom
  for corner in [vec2(-4, -4), vec2(164, 104), vec2(-4, 104), vec2(164, -4)] {
    viewport.keep_in_sight(corner, 14)
    shown = viewport.to_window(corner)
    expect 0 < shown.x < width and 50 < shown.y < height + 50 and viewport.zoom == zoom
  }
}
