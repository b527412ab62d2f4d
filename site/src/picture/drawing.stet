// What's been pressed into a tablet. These views all go inside an <svg>.
import ../rules/exercise { Exercise, Landmark, mark_name }
import ../rules/tablet { Stroke, Tablet }
import ./sketch { Spot, between, outline, place }

// The field and what stands in it, inside the ruled frame where crossings count.
pub view Land(exercise: Exercise) {
  <rect class="frame" width={sketch.width} height={sketch.height}/>
  <path class="soil" d={outline(exercise.field)}/>
  <path class="barley" d={outline(exercise.field)}/>
  if not exercise.pond.is_empty() {
    <path class="water" d={outline(exercise.pond)}/>
    <path class="ripples" d={outline(exercise.pond)}/>
  }
}

pub view Grooves(tablet: Tablet, chosen: [Stroke] = []) {
  for at, bank in tablet.banks key at {
    <g class="bank"><Groove path={between(tablet, bank).path()}/></g>
  }

  <Lines tablet={tablet} chosen={chosen}/>
}

pub view Lines(tablet: Tablet, chosen: [Stroke] = []) {
  for at, line in tablet.lines key at {
    path = between(tablet, line).across().path()
    <g class="line" class.chosen={chosen.has(line)}>
      <Groove path={path}/>
      if chosen.has(line) { <path class="posts" d={path}/> }
    </g>
  }
}

// A groove is its shadow, and a lit lip just below that.
view Groove(path: Str) {
  <path class="lip" d={path}/>
  <path class="cut" d={path}/>
}

pub view Landmarks(landmarks: [Landmark]) {
  for at, landmark in landmarks key at {
    <g transform="translate({place(landmark.at).coordinates()})">
      <g class="landmark">
        match landmark.feature {
          :stone => <path class="stone" d="M-15 11-14-5Q-11-18 1-17T15-4L16 11Q0 15-15 11Z"/>
          :gate => <path class="gate" d="M-20 12V-17H-12V12ZM12 12V-17H20V12ZM-25-17V-24H25V-17Z"/>
          :palm => <Palm/>
        }
      </g>
    </g>
  }
}

view Palm() {
  <path class="trunk" d="M0 0Q6-26 2-52"/>
  <g class="fronds" transform="translate(2 -52)">
    for at, turn in [-112, -72, -30, 14, 58, 104] key at {
      <path
        transform="rotate({turn}) scale({if turn < 0 { -1 } else { 1 }} 1)"
        d="M0 0Q-11-24 9-39Q1-20 0 0Z"
      />
    }
  </g>
}

// A mark's dent and its letter, drawn round the origin.
pub view Dent(mark: Int, label: Spot) {
  <g class="dent">
    <circle class="halo" r="15"/>
    <circle class="lip" r="7.5"/>
    <circle class="pit" r="7"/>
    <text x={label.x} y={label.y}>{mark_name(mark)}</text>
  </g>
}

// The page draws these once, and every tablet on it fills its land with them.
pub view Patterns() {
  <svg class="patterns" aria-hidden="true">
    <pattern id="barley" width="64" height="56" patternUnits="userSpaceOnUse">
      <path d="M16 24V8M16 20l-5-5M16 20l5-5M16 14l-4-5M16 14l4-5"/>
      <path d="M48 52V36M48 48l-5-5M48 48l5-5M48 42l-4-5M48 42l4-5"/>
    </pattern>
    <pattern id="ripples" width="32" height="18" patternUnits="userSpaceOnUse">
      <path d="M0 9q8-7 16 0t16 0"/>
    </pattern>
  </svg>
}
