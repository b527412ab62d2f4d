// The big tablet, and what a pointer does on it. It only reports those gestures to the desk.
import browser
import extra/gestures { Pointers, Taps }
import extra/zoomable { Zoom, Zoomable }
import ./lessons/course
import ./picture/drawing { Dent, Grooves, Land, Landmarks }
import ./picture/judgment { Judgment, Seal }
import ./picture/lettering
import ./picture/numeral { Numeral }
import ./picture/sketch { Segment, Spot, between, place }
import ./picture/string { String, Twang }
import ./picture/thumb { Smear }
import ./rules/attempt { Attempt }
import ./rules/exercise { Exercise, mark_name }
import ./rules/kiln { answer_on }
import ./rules/tablet { Stroke, Tablet }
import ./zooming { in_window }

// These are in the screen's pixels. A press that wanders less than `slop` is still a tap.
const reach = 30.0
const slop = 8.0

// A mark has room for its letter within this much of the frame's size from its middle.
const well_in_view = 0.45

data Pointer { spot: Spot, reach: F64 }

// A press on a mark, which becomes a drag once it has left that mark.
data Drag { pointer_id: Int, from: Int, start: Spot, has_left: Bool = false }

// What the pointers that are down are doing. A second finger can make anything a `pinch`, so the
// desk is told nothing until the last pointer lifts.
type Gesture = idle | string(Drag) | clay | pinch

fn is_later_finger(event: PointerEvent) -> Bool {
  event.touch and browser.event_of(event.handle)?.as<browser.PointerEvent>()?.is_primary == false
}

fn pointer_of(event: PointerEvent) -> Pointer {
  units_per_pixel = sketch.full_width / max(event.width, 1.0)
  Pointer {
    spot: sketch.from_corner(event.x * units_per_pixel, event.y * units_per_pixel),
    reach: reach * units_per_pixel,
  }
}

fn on_screen(event: PointerEvent) -> Spot { Spot { x: event.client_x, y: event.client_y } }

pub view Board(
  exercise: Exercise,
  attempt: Attempt,
  is_masters: Bool,
  smeared: Tablet?,
  on.touch: Int,
  on.stretch: Stroke,
  on.let_go,
  on.touch_clay,
) {
  var pointer: Pointer? = none
  var gesture = Gesture.idle
  var pointers = Pointers.new()
  var taps = Taps.new()
  var zoom = Zoom.new()

  live tablet = attempt.tablet
  live is_open = attempt.is_wet() and not is_masters
  live is_baked = attempt.stage is :baked(_) and not is_masters
  live spots = @tablet.marks.map(place)
  live labels = lettering.offsets(@tablet, exercise.landmarks)
  live near = if @is_open and @pointer is some(at) {
    sketch.nearest(@spots, at.spot, at.reach)
  } else {
    none
  }

  live pinned = if @gesture is :string(drag) and drag.has_left { drag.from } else { attempt.held }

  // A key can undo a line in the middle of a drag, and take the dragged mark away with it.
  task drop_stale_drag {
    restart on @spots, @is_open

    if @gesture is :string(_) { @gesture = :idle }
  }

  // A pinch's second finger may miss the tablet.
  task notice_finger_outside {
    run while @gesture is :string(_) or @gesture is :clay

    await Window.wait_for_press_outside(".board")
    begin_pinch()
  }

  fn begin_pinch() {
    @gesture = :pinch
    @pointer = none
  }

  fn press(event: PointerEvent) {
    if event.button != 0 { return }

    // Zoomable can't take up a gesture partway, and any may become a pinch. So it's given none.
    event.stop_propagation()
    @pointers.press(in_window(event))
    if @pointers.count() > 1 or is_later_finger(event) { return begin_pinch() }
    @pointer = pointer_of(event)
    if @near is some(from) {
      @gesture = :string(Drag { pointer_id: event.id, from, start: on_screen(event) })
    } else {
      @gesture = :clay
      @pointer = none
    }
  }

  fn move(event: PointerEvent) {
    motion = @pointers.move(in_window(event))
    match @gesture {
      :idle => @pointer = pointer_of(event)
      :string(drag) => if drag.pointer_id == event.id { pull(event) }
      :clay if is_swipe(event) => if motion is some(step) { window.scroll_by(0.0, -step.dy) }
      :clay | :pinch => if motion is some(step) { zooming.follow(edit @zoom, step) }
    }
  }

  // The browser can't be left to scroll, since it would keep a finger that then began a pinch.
  fn is_swipe(event: PointerEvent) -> Bool { event.touch and @zoom.scale == 1.0 }

  fn pull(event: PointerEvent) {
    @pointer = pointer_of(event)
    target = @near
    if edit @gesture is :string(drag) and target != drag.from {
      if drag.start.distance(on_screen(event)) > slop { drag.has_left = true }
    }
  }

  fn lift(event: PointerEvent) {
    move(event)
    is_tap = @pointers.lift(in_window(event))
    if @pointers.count() > 0 { return }
    match replace(edit @gesture, :idle) {
      :string(drag) => release(drag)
      :clay => leave_clay(event, is_tap)
      else => {}
    }

    @pointer = if event.touch { none } else { pointer_of(event) }
  }

  fn release(drag: Drag) {
    if not drag.has_left {
      on.touch(drag.from)
    } else if @near is some(to) and to != drag.from {
      on.stretch(Stroke { from: drag.from, to })
    } else {
      on.let_go()
    }
  }

  fn leave_clay(event: PointerEvent, is_tap: Bool) {
    // A player may pan to the string's second mark, or scroll to hand in its first.
    is_looking = not is_tap and (@zoom.scale > 1.0 or is_swipe(event))
    if @is_open and not is_looking { on.touch_clay() }
    if is_tap and @taps.is_double(in_window(event)) { glide(event) }
  }

  // The style sheet animates the zoom for as long as this runs.
  action glide(tap: PointerEvent) {
    restart if running

    zooming.double_tap(edit @zoom, tap)
    await sleep(200ms)
  }

  fn cancel(event: PointerEvent) {
    @pointers.cancel(event)
    if @pointers.count() == 0 { @gesture = :idle }
    @pointer = none
  }

  fn bring_into_view(spot: Spot) {
    (x, y) = sketch.part_across(spot)
    if max((x - @zoom.x).abs(), (y - @zoom.y).abs()) * @zoom.scale > well_in_view {
      @zoom = Zoom.new(scale: @zoom.scale, x: x, y: y)

      // The browser has already scrolled the whole page toward where the mark was hidden.
      Window.scroll_into_view(zooming.frame_id)
    }
  }

  <Zoomable id={zooming.frame_id} label="Zoom" zoom={edit @zoom} most={zooming.most_scale}>
    <div
      class="tablet board"
      style.--zoom={@zoom.scale}
      class.shows-last={attempt.is_wet() and is_masters}
      class.baked={@is_baked}
      class.is-gliding={glide.running}
      class.is-in-hand={@gesture is :clay or @gesture is :pinch}
      class.is-near={@near is not none}
    >
      <svg
        viewBox={sketch.view_box}
        role="group"
        aria-label="Clay tablet"
        on.pointerdown={press(event)}
        on.pointermove={move(event)}
        on.pointerup={lift(event)}
        on.pointercancel={cancel(event)}
        on.pointerleave={if @gesture is :idle { @pointer = none }}
      >
        <Numeral number={course.number(exercise)}/>
        <Land exercise={exercise}/>
        if not attempt.is_wet()
            and answer_on(exercise.goal, @tablet, attempt.held, attempt.chosen) is some(answer) {
          <Judgment goal={exercise.goal} answer={answer} is_correct={attempt.stage is :baked(_)}/>
        }
        <Grooves tablet={@tablet} chosen={if @is_open { attempt.chosen } else { [] }}/>
        <Landmarks landmarks={exercise.landmarks}/>
        for at, line in @tablet.lines key at { <Twang ends={between(@tablet, line)}/> }
        if @is_open
            and @pinned is some(mark)
            and @spots.get(mark) is some(from)
            and @pointer is some(at) {
          to = if @near is some(target) { @spots[target] } else { at.spot }
          <String ends={Segment { from, to }} is_taut={@near is not none and @near != mark}/>
        }
        for mark, spot in @spots key mark {
          // A pointer goes to the nearest mark, so only a screen reader's click lands on this.
          <g
            class="mark"
            class.near={@near == mark}
            class.held={@pinned == mark}
            transform="translate({spot.coordinates()})"
            role="button"
            tabindex={if @is_open { 0 } else { -1 }}
            aria-label="Mark {mark_name(mark)}"
            aria-pressed={attempt.held == mark}
            aria-disabled={not @is_open}
            on.focus={bring_into_view(spot)}
            on.click={on.touch(mark)}
            on.keydown.enter.prevent={on.touch(mark)}
            on.keydown.space.prevent={on.touch(mark)}
          >
            <Dent mark={mark} label={@labels[mark]}/>
          </g>
        }
        if @is_baked and attempt.stage is :baked(baked) and baked.earns_seal() { <Seal/> }
      </svg>
      if smeared is some(flattened) { <Smear tablet={flattened}/> }
    </div>
  </Zoomable>
}
