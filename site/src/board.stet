// The big tablet that's being worked on.
import ./picture/drawing { Dent, Grooves, Land, Landmarks }
import ./picture/sketch { place }
import ./rules/exercise { Exercise }
import ./rules/tablet { Tablet }

pub view Board(exercise: Exercise, tablet: Tablet) {
  live labels = sketch.label_offsets(tablet, exercise.landmarks.map(landmark => place(landmark.at)))

  <div class="tablet board">
    <svg viewBox={sketch.view_box} role="group" aria-label="Clay tablet">
      <Land exercise={exercise}/>
      <Grooves tablet={tablet}/>
      <Landmarks landmarks={exercise.landmarks}/>
      for mark, point in tablet.marks key mark {
        <g class="mark" transform="translate({place(point).coordinates()})">
          <Dent mark={mark} label={@labels[mark]}/>
        </g>
      }
    </svg>
  </div>
}
