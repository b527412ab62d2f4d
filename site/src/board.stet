// Draws the big tablet. hand.stet reads the gestures on it, and this passes each one on: to the
// desk if it changes the work, and to zooming.stet if it changes the view.
import extra/zoomable { Zoom, Zoomable }
import ./hand { hand_on }
import ./lessons/course
import ./picture/drawing { Dent, Grooves, Land, Landmarks }
import ./picture/judgment { Judgment, Seal }
import ./picture/lettering
import ./picture/numeral { Numeral }
import ./picture/sketch { Segment, between, place }
import ./picture/string { String, Twang }
import ./picture/thumb { Smear }
import ./rules/attempt { Attempt }
import ./rules/exercise { Exercise, mark_name }
import ./rules/kiln { answer_on }
import ./rules/tablet { Stroke, Tablet }
import ./zooming

pub view Board(
  exercise: Exercise,
  attempt: Attempt,
  is_masters: Bool,
  smeared: Tablet?,
  on.touch: Int,
  on.stretch: Stroke,
  on.let_go,
  on.touch_clay,
) {
  var zoom = Zoom.new()

  live tablet = attempt.tablet
  live is_open = attempt.is_wet() and not is_masters
  live is_baked = attempt.stage is :baked(_) and not is_masters
  live spots = @tablet.marks.map(place)
  live labels = lettering.offsets(@tablet, exercise.landmarks)

  live hand = hand_on(
    @spots,
    @is_open,
    @zoom.scale > 1.0,
    on.touch: on.touch(value),
    on.stretch: on.stretch(value),
    on.let_go: on.let_go(),
    on.touch_clay: on.touch_clay(),
    on.swipe: zooming.scroll_page(value),
    on.zoom: zooming.follow(edit @zoom, value),
    on.double_tap: glide(value),
  )

  live pinned: Int? = if @hand.dragged_from is some(mark) { mark } else { attempt.held }

  // The style sheet animates the zoom for as long as this runs.
  action glide(tap: PointerEvent) {
    restart if running

    zooming.double_tap(edit @zoom, tap)
    await sleep(200ms)
  }

  <Zoomable id={zooming.frame_id} label="Zoom" zoom={edit @zoom} most={zooming.most_scale}>
    <div
      class="tablet board"
      style.--zoom={@zoom.scale}
      class.shows-last={attempt.is_wet() and is_masters}
      class.baked={@is_baked}
      class.is-gliding={glide.running}
      class.is-in-hand={@hand.is_holding_clay}
      class.is-near={@hand.near is not none}
    >
      <svg
        viewBox={sketch.view_box}
        role="group"
        aria-label="Clay tablet"
        on.pointerdown={@hand.press(event)}
        on.pointermove={@hand.move(event)}
        on.pointerup={@hand.lift(event)}
        on.pointercancel={@hand.cancel(event)}
        on.pointerleave={@hand.leave()}
      >
        <Numeral number={course.number(exercise)}/>
        <Land exercise={exercise}/>
        if not attempt.is_wet()
            and answer_on(exercise.goal, @tablet, attempt.held, attempt.chosen) is some(answer) {
          <Judgment goal={exercise.goal} answer={answer} is_correct={attempt.stage is :baked(_)}/>
        }
        <Grooves tablet={@tablet} chosen={if @is_open { attempt.chosen } else { [] }}/>
        <Landmarks landmarks={exercise.landmarks}/>
        for at, line in @tablet.lines key at { <Twang ends={between(@tablet, line)}/> }
        if @is_open
            and @pinned is some(mark)
            and @spots.get(mark) is some(from)
            and @hand.loose_end is some(to) {
          <String
            ends={Segment { from, to }}
            is_taut={@hand.near is not none and @hand.near != mark}
          />
        }
        for mark, spot in @spots key mark {
          // A pointer goes to the nearest mark, so only a screen reader's click lands on this.
          <g
            class="mark"
            class.near={@hand.near == mark}
            class.held={@pinned == mark}
            transform="translate({spot.coordinates()})"
            role="button"
            tabindex={if @is_open { 0 } else { -1 }}
            aria-label="Mark {mark_name(mark)}"
            aria-pressed={attempt.held == mark}
            aria-disabled={not @is_open}
            on.focus={zooming.bring_into_view(edit @zoom, spot)}
            on.click={on.touch(mark)}
            on.keydown.enter.prevent={on.touch(mark)}
            on.keydown.space.prevent={on.touch(mark)}
          >
            <Dent mark={mark} label={@labels[mark]}/>
          </g>
        }
        if @is_baked and attempt.stage is :baked(baked) and baked.earns_seal() { <Seal/> }
      </svg>
      if smeared is some(flattened) { <Smear tablet={flattened}/> }
    </div>
  </Zoomable>
}
