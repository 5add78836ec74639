// Where things are in the window.
import test_tabs { BoundingBox, css }
import ./visit { Visit }

pub fn gap_between(a: BoundingBox, b: BoundingBox) -> F64 {
  max(
    max(a.x - b.x - b.width, b.x - a.x - a.width),
    max(a.y - b.y - b.height, b.y - a.y - a.height),
  )
}

// No two of these overlap, and each is wholly in the window.
pub fn expect_apart(room: Visit, selector: Str) {
  boxes = room.tab.bounding_boxes(css(selector))
  window = room.tab.bounding_box(css("canvas"))
  for k, box in boxes {
    expect box.x >= 0.0 and box.x + box.width <= window.width
    expect box.y >= 0.0 and box.y + box.height <= window.height
    for other in boxes[..k] { expect gap_between(box, other) >= 0.0 }
  }
}
