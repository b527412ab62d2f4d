// The shortest baked tablet for each exercise.
// ../saved.stet explains `stored`, `writer`, `waiting` and `whole`.
import storage
import ../lessons/course
import ../rules/exercise { Exercise }
import ../rules/kiln { Baked, Shelf }

live stored = storage.slot("taut-string.shelf", Shelf {})
live writer = storage.slot("taut-string.shelf", Shelf {})
var waiting = List<Baked>()
live whole = @stored.value.keeping(@waiting)

// The tablets on the shelf, saved or not, by their exercises' ids. Each has just been pressed and
// judged again.
pub live baked = Map.of(course.exercises.filter_map(it => entry_for(it)), entry => entry)
pub live seal_count = course.exercises.count(it => is_sealed(it))
pub live needs_saving = not @waiting.is_empty()

fn entry_for(exercise: Exercise) -> (Text, Baked)? { (exercise.id, try @whole.find(exercise)) }

pub fn is_sealed(exercise: Exercise) -> Bool {
  @baked.get(exercise.id) is some(shelved) and shelved.earns_seal()
}

// Whether the browser has the very tablet that the shelf holds for the exercise. Only then may the
// page say that it's kept.
pub fn is_kept(exercise: Exercise) -> Bool {
  @baked.has(exercise.id)
    and @stored.value.constructions.get(exercise.id) == @whole.constructions.get(exercise.id)
}

pub fn first_unbaked() -> Exercise? { course.exercises.first_where(it => not @baked.has(it.id)) }

// The newest comes last, so that it wins a tie.
pub fn add(made: Baked) { @waiting.push(made) }

// A tab that was frozen hasn't heard what the others saved, so this reads first.
pub fn save() {
  @stored.read_again()
  @writer.set(@whole)
  if @writer.has_failed { return }
  @stored.read_again()
  @waiting.clear()
}
