// The screens that the page is tried on, and what's in view on them.
import test_tabs { BoundingBox }

pub const phone_screen = BoundingBox { x: 0.0, y: 0.0, width: 390.0, height: 800.0 }
pub const laptop_screen = BoundingBox { x: 0.0, y: 0.0, width: 1366.0, height: 768.0 }

pub fn is_inside(box: BoundingBox, frame: BoundingBox) -> Bool {
  frame.x <= box.x <= frame.x + frame.width - box.width
    and frame.y <= box.y <= frame.y + frame.height - box.height
}
