// How a gesture on the tablet moves the view of it.
import page
import extra/gestures { Motion }
import extra/zoomable/zoom { Extent, Zoom }

pub const frame_id = "zoom"
pub const most_scale = 8.0

// The tablet moves under a gesture, so gestures are measured from the window's corner.
pub fn in_window(event: PointerEvent) -> PointerEvent {
  PointerEvent { ..event, x: event.client_x, y: event.client_y }
}

pub fn follow(edit shown: Zoom, motion: Motion) {
  frame = page.rect("#{frame_id}") else panic("the tablet that's being touched is drawn")
  shown.follow(
    Motion { ..motion, x: motion.x - frame.x, y: motion.y - frame.y },
    Extent(frame.width, frame.width),
    Extent(frame.height, frame.height),
    most_scale,
  )
}

// A double tap zooms in on its place, or all the way out if that's as far in as it goes.
pub fn double_tap(edit shown: Zoom, event: PointerEvent) {
  if shown.scale == most_scale {
    shown = Zoom.new()
  } else {
    follow(edit shown, Motion { x: event.client_x, y: event.client_y, scale: 2.0 })
  }
}
