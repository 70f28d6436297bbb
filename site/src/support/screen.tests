// Finding, measuring and pressing things by where they are on the screen.
import test_tabs { BoundingBox, BrowserTab, css, wait }

// Layout is in fractions of a pixel, so half of one may stick out.
pub fn is_inside(inner: BoundingBox, outer: BoundingBox) -> Bool {
  inner.x >= outer.x - 0.5
    and inner.y >= outer.y - 0.5
    and inner.x + inner.width <= outer.x + outer.width + 0.5
    and inner.y + inner.height <= outer.y + outer.height + 0.5
}

// Whether every match is wholly in a window of this width and height.
pub fn is_on_screen(tab: BrowserTab, target: Str, size: (Int, Int)) -> Bool {
  (width, height) = size
  screen = BoundingBox { x: 0.0, y: 0.0, width: F64(width), height: F64(height) }
  tab.bounding_boxes(target).all(box => is_inside(box, screen))
}

// Presses whatever is at this point of the window, with a finger or else with the mouse.
pub fn press_at(tab: BrowserTab, x: F64, y: F64, is_mouse: Bool = false, held: Duration = 0s) {
  surface = css(if tab.count(css(".handbook")) > 0 { ".handbook" } else { "html" })
  corner = tab.bounding_box(surface)
  if is_mouse {
    tab.point_at(surface, x - corner.x, y - corner.y)
    tab.pointer_down()
  } else {
    tab.finger_down(surface, x - corner.x, y - corner.y)
  }

  wait(held)
  if is_mouse { tab.pointer_up() } else { tab.finger_up() }
}

// A selector of its own for each visible element inside `within` that matches, so that a test can
// go through them without knowing their names.
pub fn each_match(tab: BrowserTab, selector: Str, within: Str = "body") -> List<Text> {
  var found = List<Text>()
  if tab.count(css("{within} :is({selector})")) == 0 { return found }
  for place in 1..=child_count(tab, within) {
    child = "{within} > :nth-child({place})"
    if tab.is_visible(css("{child}:is({selector})")) { found.push(child) }
    found.append(each_match(tab, selector, within: child))
  }

  found
}

fn child_count(tab: BrowserTab, parent: Str) -> Int { tab.count(css("{parent} > *")) }
