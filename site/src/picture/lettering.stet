// Where each mark's letter goes. A letter is drawn round its mark, so its offset grows with it.
import math { tau }
import ../rules/exercise { Feature, Landmark }
import ../rules/tablet { Tablet }
import ./sketch { Segment, Spot, between, place }

// The big tablet's --bulk in styles/tablet.css, when it's drawn wider than 32rem and when it isn't.
// A letter is given one place that suits both.
const bulks = [1.0, 1.6]

// These are at a bulk of 1. A letter's box has room for an M, with a little to spare.
const pit_radius = 7.5
const letter_size = Spot { x: 24.0, y: 27.0 }
const usual_distance = 27.0
const landmark_distance = 39.0
const directions = 24

// To keep a crowded tablet quick, a letter minds only the nearest few marks, letters and grooves.
const most_minded = 6

// The style sheet shows the later letters one at a time, so the rest don't make way for them.
const always_shown = 26

// This is measured from a mark, at a bulk of 1.
data Patch { middle: Spot, size: Spot }

const pit = patch(0.0, 0.0, 2.0 * pit_radius, 2.0 * pit_radius)
const seal = patch(0.0, 0.0, 2.0 * sketch.seal_radius, 2.0 * sketch.seal_radius)

// A palm's is just its crown, so that in an orchard its letter can stand close beside the trunk.
table picture(feature: Feature) -> Patch {
  :stone => patch(0.0, -2.0, 32.0, 32.0)
  :gate  => patch(0.0, -6.0, 50.0, 36.0)
  :palm  => patch(0.0, -56.0, 76.0, 72.0)
}

fn patch(x: F64, y: F64, width: F64, height: F64) -> Patch {
  Patch { middle: Spot { x, y }, size: Spot { x: width, y: height } }
}

fn letter(offset: Spot) -> Patch { Patch { middle: offset, size: letter_size } }

// `body` is what's drawn there, and `distance` is how far off its letter usually stands.
data Mark { spot: Spot, body: Patch, distance: F64 }

// A place for a letter, and what's wrong with it apart from the other letters.
data Choice { offset: Spot, trouble: F64 }

// Each letter takes its best place in turn, and then once more, when it can see all the rest.
pub fn offsets(tablet: Tablet, landmarks: [Landmark]) -> List<Spot> {
  marks = tablet.marks.map(point => match landmarks.first_where(it => it.at == point) {
    some(it) => {
      distance = if it.feature == :palm { usual_distance } else { landmark_distance }
      Mark { spot: place(point), body: picture(it.feature), distance }
    }
    none => Mark { spot: place(point), body: pit, distance: usual_distance }
  })

  grooves = tablet.banks.map(bank => between(tablet, bank))
    + tablet.lines.map(line => between(tablet, line).across())

  choices = marks.map(mark => choices_for(mark, marks, grooves))
  var placed = List<Spot>()
  for at in 0..marks.size { placed.push(best(choices[at], at, marks, placed)) }
  for at in 0..min(marks.size, always_shown) { placed[at] = best(choices[at], at, marks, placed) }
  placed
}

fn choices_for(mark: Mark, marks: [Mark], grooves: [Segment]) -> List<Choice> {
  near = nearest(marks, other => other.spot.distance(mark.spot))
  near_grooves = nearest(grooves, groove => groove.distance(mark.spot))
  var choices = List<Choice>()

  // In a tight corner, a letter can be drawn in closer to its mark.
  for drawn_in in [0.0, 5.0] {
    for turn in 0..directions {
      (angle, distance) = (tau * F64(turn) / F64(directions), mark.distance - drawn_in)
      offset = Spot { x: -distance * angle.sin(), y: -distance * angle.cos() }
      var trouble = drawn_in
      for bulk in bulks {
        trouble += trouble_at(bulk, mark, offset, near, near_grooves)
      }

      choices.push(Choice { offset, trouble })
    }
  }

  choices
}

fn nearest<T: Copy>(things: [T], distance: fn(T) -> F64) -> List<T> {
  ranked = List.filled_by(things.size, at => (distance(things[at]).to_int_clamped(0, 9999), at))
  ranked.sorted()[..min(things.size, most_minded)].map(((_, at)) => things[at])
}

// Covering something is worst, then being nearly as close to another mark, and then a groove.
const overlap_weight = 100.0
const doubt_weight = 10.0
const groove_weight = 2.0

// There's no doubt once every other mark is this many times as far from a letter as its own is.
const plain_ratio = 1.6
const groove_room = 18.0

fn trouble_at(bulk: F64, mark: Mark, offset: Spot, marks: [Mark], grooves: [Segment]) -> F64 {
  middle = beside(mark.spot, offset, bulk)
  own = middle.distance(mark.spot)
  var trouble = overlap_weight * overlap(bulk, mark.spot, letter(offset), sketch.seal_middle, seal)
  for other in marks {
    trouble += overlap_weight * overlap(bulk, mark.spot, letter(offset), other.spot, other.body)
    if other.spot == mark.spot { continue }
    trouble += doubt_weight * max(0.0, plain_ratio * own - middle.distance(other.spot)) / bulk
  }

  for groove in grooves {
    trouble += groove_weight * max(0.0, groove_room - groove.distance(middle) / bulk)
  }

  trouble
}

fn best(choices: [Choice], at: Int, marks: [Mark], placed: [Spot]) -> Spot {
  spot = marks[at].spot
  others =
    List.filled_by(min(placed.size, always_shown), other => other).filter(other => other != at)
  rivals = nearest(others, other => marks[other].spot.distance(spot))
  var found = choices[0].offset, least = F64.infinity()
  for choice in choices {
    if choice.trouble >= least { continue }
    var trouble = choice.trouble
    for other in rivals {
      for bulk in bulks {
        trouble += overlap_weight
          * overlap(bulk, spot, letter(choice.offset), marks[other].spot, letter(placed[other]))
      }
    }

    // Rounding mustn't decide between places that are as good as each other.
    if trouble < least - 0.01 {
      found = choice.offset
      least = trouble
    }
  }

  found
}

fn beside(spot: Spot, offset: Spot, bulk: F64) -> Spot {
  Spot { x: spot.x + offset.x * bulk, y: spot.y + offset.y * bulk }
}

// How deep one patch is into the other, when each is drawn at its own mark.
fn overlap(bulk: F64, first_at: Spot, first: Patch, second_at: Spot, second: Patch) -> F64 {
  (a, b) = (beside(first_at, first.middle, bulk), beside(second_at, second.middle, bulk))
  across = (first.size.x + second.size.x) / 2.0 - (a.x - b.x).abs() / bulk
  down = (first.size.y + second.size.y) / 2.0 - (a.y - b.y).abs() / bulk
  max(0.0, min(across, down))
}
