// How a gesture or the focus moves the view. Zoomable itself has the buttons, keys and wheel.
import browser
import page
import extra/gestures { Motion }
import extra/zoomable/zoom { Extent, Zoom }
import ./picture/sketch { Spot }

pub const frame_id = "zoom"
pub const most_scale = 8.0

// A mark has room for its letter within this much of the frame's size from its middle.
const well_in_view = 0.45

// Zooms and pans, so that what was under the fingers stays under them. The motion is measured from
// the window's corner.
pub fn follow(edit shown: Zoom, motion: Motion) {
  frame = page.rect("#{frame_id}") else panic("the tablet that's being touched is drawn")
  shown.follow(
    Motion { ..motion, x: motion.x - frame.x, y: motion.y - frame.y },
    Extent(frame.width, frame.width),
    Extent(frame.height, frame.height),
    most_scale,
  )
}

// A double tap zooms in on its place, or all the way out if that's as far in as it goes.
pub fn double_tap(edit shown: Zoom, event: PointerEvent) {
  if shown.scale == most_scale {
    shown = Zoom.new()
  } else {
    follow(edit shown, Motion { x: event.client_x, y: event.client_y, scale: 2.0 })
  }
}

// The browser can't be left to scroll, since it would keep a finger that then began a pinch.
pub fn scroll_page(motion: Motion) { window.scroll_by(0.0, -motion.dy) }

pub fn bring_into_view(edit shown: Zoom, spot: Spot) {
  (x, y) = sketch.part_across(spot)
  if max((x - shown.x).abs(), (y - shown.y).abs()) * shown.scale > well_in_view {
    shown = Zoom.new(scale: shown.scale, x: x, y: y)

    // The browser has already scrolled the whole page toward where the mark was hidden.
    Window.scroll_into_view(frame_id)
  }
}
