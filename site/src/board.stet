// The big tablet, and what a pointer does on it. It only reports those gestures to the desk.
import extra/zoomable { Zoom, Zoomable }
import ./lessons/course
import ./picture/drawing { Dent, Grooves, Land, Landmarks }
import ./picture/judgment { Judgment, Seal }
import ./picture/lettering
import ./picture/numeral { Numeral }
import ./picture/sketch { Segment, Spot, between, place }
import ./picture/string { String, Twang }
import ./picture/thumb { Smear }
import ./rules/attempt { Attempt }
import ./rules/exercise { Exercise, mark_name }
import ./rules/kiln { answer_on }
import ./rules/tablet { Stroke, Tablet }

// These are in the screen's pixels. A press that wanders less than `slop` is still a tap.
const reach = 30.0
const slop = 8.0

// A mark has room for its letter within this much of the frame's size from its middle.
const well_in_view = 0.45

data Pointer { spot: Spot, reach: F64 }

// A press on a mark, which becomes a drag once it has left that mark.
data Drag { pointer_id: Int, from: Int, start: Spot, has_left: Bool = false }

fn pointer_of(event: PointerEvent) -> Pointer {
  units_per_pixel = sketch.full_width / max(event.width, 1.0)
  Pointer {
    spot: sketch.from_corner(event.x * units_per_pixel, event.y * units_per_pixel),
    reach: reach * units_per_pixel,
  }
}

fn on_screen(event: PointerEvent) -> Spot { Spot { x: event.client_x, y: event.client_y } }

pub view Board(
  exercise: Exercise,
  attempt: Attempt,
  is_masters: Bool,
  smeared: Tablet?,
  on.touch: Int,
  on.stretch: Stroke,
  on.let_go,
) {
  var pointer: Pointer? = none
  var drag: Drag? = none
  var zoom = Zoom.new()

  live tablet = attempt.tablet
  live is_open = attempt.is_wet() and not is_masters
  live is_baked = attempt.stage is :baked(_) and not is_masters
  live spots = @tablet.marks.map(place)
  live labels = lettering.offsets(@tablet, exercise.landmarks)
  live near = if @is_open and @pointer is some(at) {
    sketch.nearest(@spots, at.spot, at.reach)
  } else {
    none
  }

  live pinned = if @drag is some(drag) and drag.has_left { drag.from } else { attempt.held }

  // A key can undo a line in the middle of a drag, and take the dragged mark away with it.
  task drop_stale_drag {
    restart on @spots, @is_open

    @drag = none
  }

  fn press(event: PointerEvent) {
    if not @is_open or event.button != 0 { return }
    if @drag is some(drag) and drag.pointer_id != event.id { return cancel() }
    @pointer = pointer_of(event)
    from = @near else {
      // While the tablet is zoomed, bare clay is for panning to the string's second mark.
      if @zoom.scale == 1.0 { on.let_go() }
      return
    }

    event.stop_propagation()
    @drag = Drag { pointer_id: event.id, from, start: on_screen(event) }
  }

  fn move(event: PointerEvent) {
    if @drag is some(drag) and drag.pointer_id != event.id { return }
    @pointer = pointer_of(event)
    target = @near
    if edit @drag is some(drag) and target != drag.from {
      if drag.start.distance(on_screen(event)) > slop { drag.has_left = true }
    }
  }

  fn lift(event: PointerEvent) {
    move(event)
    ended = copy @drag else return
    if ended.pointer_id != event.id { return }
    target = @near
    @drag = none
    if event.touch { @pointer = none }

    if not ended.has_left {
      on.touch(ended.from)
    } else if target is some(to) and to != ended.from {
      on.stretch(Stroke { from: ended.from, to })
    } else {
      on.let_go()
    }
  }

  fn cancel() {
    @drag = none
    @pointer = none
  }

  fn bring_into_view(spot: Spot) {
    (x, y) = sketch.part_across(spot)
    if max((x - @zoom.x).abs(), (y - @zoom.y).abs()) * @zoom.scale > well_in_view {
      @zoom = Zoom.new(scale: @zoom.scale, x: x, y: y)

      // The browser has already scrolled the whole page toward where the mark was hidden.
      Window.scroll_into_view("zoom")
    }
  }

  <Zoomable id="zoom" label="Zoom" zoom={edit @zoom}>
    <div
      class="tablet board"
      style.--zoom={@zoom.scale}
      class.shows-last={attempt.is_wet() and is_masters}
      class.baked={@is_baked}
      class.is-near={@near is not none}
    >
      <svg
        viewBox={sketch.view_box}
        role="group"
        aria-label="Clay tablet"
        on.pointerdown={press(event)}
        on.pointermove={move(event)}
        on.pointerup={lift(event)}
        on.pointercancel={cancel()}
        on.pointerleave={if @drag is none { @pointer = none }}
      >
        <Numeral number={course.number(exercise)}/>
        <Land exercise={exercise}/>
        if not attempt.is_wet()
            and answer_on(exercise.goal, @tablet, attempt.held, attempt.chosen) is some(answer) {
          <Judgment goal={exercise.goal} answer={answer} is_correct={attempt.stage is :baked(_)}/>
        }
        <Grooves tablet={@tablet} chosen={if @is_open { attempt.chosen } else { [] }}/>
        <Landmarks landmarks={exercise.landmarks}/>
        for at, line in @tablet.lines key at { <Twang ends={between(@tablet, line)}/> }
        if @is_open
            and @pinned is some(mark)
            and @spots.get(mark) is some(from)
            and @pointer is some(at) {
          to = if @near is some(target) { @spots[target] } else { at.spot }
          <String ends={Segment { from, to }} is_taut={@near is not none and @near != mark}/>
        }
        for mark, spot in @spots key mark {
          // A pointer goes to the nearest mark, so only a screen reader's click lands on this.
          <g
            class="mark"
            class.near={@near == mark}
            class.held={@pinned == mark}
            transform="translate({spot.coordinates()})"
            role="button"
            tabindex={if @is_open { 0 } else { -1 }}
            aria-label="Mark {mark_name(mark)}"
            aria-pressed={attempt.held == mark}
            aria-disabled={not @is_open}
            on.focus={bring_into_view(spot)}
            on.click={on.touch(mark)}
            on.keydown.enter.prevent={on.touch(mark)}
            on.keydown.space.prevent={on.touch(mark)}
          >
            <Dent mark={mark} label={@labels[mark]}/>
          </g>
        }
        if @is_baked and attempt.stage is :baked(baked) and baked.earns_seal() { <Seal/> }
      </svg>
      if smeared is some(flattened) { <Smear tablet={flattened}/> }
    </div>
  </Zoomable>
}
