// Reads what a mouse or a finger does on the big tablet, and only reports it. A finger goes through
// `press`, `move`, and `lift` or `cancel`. Where it lands decides its gesture:
//
//   It lands               Gesture   As it moves           When it lifts
//   near a mark            string    pulls the string      on.touch, on.stretch or on.let_go
//   on bare clay           clay      on.swipe or on.zoom   on.touch_clay, on.double_tap or nothing
//   after another finger   pinch     on.zoom               nothing
import browser
import extra/gestures { Motion, Pointers, Taps }
import ./picture/sketch { Spot }
import ./rules/tablet { Stroke }

// These are in the screen's pixels. A press that wanders less than `slop` is still a tap.
const reach = 30.0
const slop = 8.0

// A second finger can make anything a `pinch`, so the work is left alone until the last one lifts.
type Gesture = idle | string(Drag) | clay | pinch

// A press on a mark, which becomes a drag once it has left that mark.
data Drag { pointer_id: Int, from: Int, start: Spot, has_left: Bool = false }

// Where the player is pointing, and how far off a mark may be, both in the drawing's units.
data Aim { spot: Spot, reach: F64 }

fn aim_of(event: PointerEvent) -> Aim {
  units_per_pixel = sketch.full_width / max(event.width, 1.0)
  Aim {
    spot: sketch.from_corner(event.x * units_per_pixel, event.y * units_per_pixel),
    reach: reach * units_per_pixel,
  }
}

fn on_screen(event: PointerEvent) -> Spot { Spot { x: event.client_x, y: event.client_y } }

// The tablet moves under a gesture, so gestures are measured from the window's corner.
fn in_window(event: PointerEvent) -> PointerEvent {
  PointerEvent { ..event, x: event.client_x, y: event.client_y }
}

// This is true even if the first finger is off the tablet.
fn is_later_finger(event: PointerEvent) -> Bool {
  event.touch and browser.event_of(event.handle)?.as<browser.PointerEvent>()?.is_primary == false
}

// `marks` are where the tablet's marks are drawn. Unless it `is_open`, it can only be looked at.
// `on.zoom` is for a pan as well as a pinch.
pub helper hand_on(
  marks: [Spot],
  is_open: Bool,
  is_zoomed: Bool,
  on.touch: Int,
  on.stretch: Stroke,
  on.let_go,
  on.touch_clay,
  on.swipe: Motion,
  on.zoom: Motion,
  on.double_tap: PointerEvent,
) {
  var gesture = Gesture.idle

  // This follows a mouse that's hovering, and whatever is pulling the string.
  var aim: Aim? = none

  // These two only measure. The first has every pointer that's down, tells a tap from a drag, and
  // makes one motion out of two fingers. The second tells a double tap from a single one.
  var down = Pointers.new()
  var taps = Taps.new()

  // The mark that the player is pointing at.
  pub live near = if is_open and @aim is some(at) {
    sketch.nearest(marks, at.spot, at.reach)
  } else {
    none
  }

  // The mark that the string is being dragged from, and where its other end is.
  pub live dragged_from: Int? = if @gesture is :string(drag) and drag.has_left {
    drag.from
  } else {
    none
  }

  pub live loose_end: Spot? = if @near is some(mark) { marks[mark] } else { @aim?.spot }
  pub live is_holding_clay = @gesture is :clay | :pinch

  pub fn press(event: PointerEvent) {
    if event.button != 0 { return }

    // Zoomable can't take up a gesture partway, and any may become a pinch. So it's given none.
    event.stop_propagation()
    @down.press(in_window(event))
    if @down.count() > 1 or is_later_finger(event) { return begin_pinch() }
    @aim = aim_of(event)
    if @near is some(from) {
      @gesture = :string(Drag { pointer_id: event.id, from, start: on_screen(event) })
    } else {
      @gesture = :clay
      @aim = none
    }
  }

  fn begin_pinch() {
    @gesture = :pinch
    @aim = none
  }

  pub fn move(event: PointerEvent) {
    motion = @down.move(in_window(event))
    match @gesture {
      :idle => @aim = aim_of(event)
      :string(drag) => if drag.pointer_id == event.id { pull_string(event) }
      :clay if is_swipe(event) => if motion is some(step) { on.swipe(step) }
      :clay | :pinch => if motion is some(step) { on.zoom(step) }
    }
  }

  fn is_swipe(event: PointerEvent) -> Bool { event.touch and not is_zoomed }

  fn pull_string(event: PointerEvent) {
    @aim = aim_of(event)
    target = @near
    if edit @gesture is :string(drag) and target != drag.from {
      if drag.start.distance(on_screen(event)) > slop { drag.has_left = true }
    }
  }

  pub fn lift(event: PointerEvent) {
    move(event)
    is_tap = @down.lift(in_window(event))
    if @down.count() > 0 { return }
    match replace(edit @gesture, :idle) {
      :string(drag) => lift_from_string(drag)
      :clay => lift_from_clay(event, is_tap)
      :idle | :pinch => {}
    }

    @aim = if event.touch { none } else { aim_of(event) }
  }

  fn lift_from_string(drag: Drag) {
    if not drag.has_left {
      on.touch(drag.from)
    } else if @near is some(to) and to != drag.from {
      on.stretch(Stroke { from: drag.from, to })
    } else {
      on.let_go()
    }
  }

  fn lift_from_clay(event: PointerEvent, is_tap: Bool) {
    // A player may pan to the string's second mark, or scroll to hand in its first.
    is_looking = not is_tap and (is_zoomed or is_swipe(event))
    if is_open and not is_looking { on.touch_clay() }
    if is_tap and @taps.is_double(in_window(event)) { on.double_tap(event) }
  }

  pub fn cancel(event: PointerEvent) {
    @down.cancel(event)
    if @down.count() == 0 { @gesture = :idle }
    @aim = none
  }

  pub fn leave() {
    if @gesture is :idle { @aim = none }
  }

  // A key can undo a line in the middle of a drag, and take the dragged mark away with it.
  task drop_stale_drag {
    restart on marks, is_open

    if @gesture is :string(_) { @gesture = :idle }
  }

  // A pinch's second finger may miss the tablet.
  task notice_finger_outside {
    run while @gesture is :string(_) | :clay

    await Window.wait_for_press_outside(".board")
    begin_pinch()
  }
}
