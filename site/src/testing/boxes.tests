// Checks where things lie on the screen.
import test_tabs { BrowserTab, css }

pub fn is_inside(tab: BrowserTab, inner: Str, outer: Str) -> Bool {
  (part, whole) = (tab.bounding_box(css(inner)), tab.bounding_box(css(outer)))
  whole.x <= part.x <= whole.x + whole.width - part.width
    and whole.y <= part.y <= whole.y + whole.height - part.height
}

// The labels are the almanac's.
pub fn expect_labels_cover_nothing(tab: BrowserTab) {
  now = tab.bounding_box(css(".now")).x
  dot = tab.bounding_box(css(".now b"))
  ahead = tab.bounding_boxes(css(".occasion")).filter(box => box.x + box.width >= now)
  strip = tab.bounding_box(css(".almanac"))
  labels = tab.bounding_boxes(css(".limit span, .now span"))
  for index, label in labels {
    expect not label.overlaps(dot) and not ahead.any(occasion => label.overlaps(occasion))

    // Each can be read, too.
    expect not labels[..index].any(other => other.overlaps(label))
    expect strip.x <= label.x and strip.y <= label.y <= strip.y + strip.height - label.height
  }
}
