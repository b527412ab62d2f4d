// What the browser keeps: the shelf of baked tablets, and the lines on any that are still wet.
import json { Json }
import storage
import ./lessons/course
import ./rules/attempt { Attempt }
import ./rules/exercise { Exercise }
import ./rules/kiln { Baked, Shelf }
import ./rules/tablet { Stroke }

data Drafts { lines: Map<Text, List<Stroke>> = Map() }
Drafts is Json

live shelf = storage.slot("taut-string.shelf", Shelf {})
live drafts = storage.slot("taut-string.drafts", Drafts {})

// The drafts as this tab last knew them, by which it can tell that another tab has changed one.
var known = @drafts.value

// The baked tablets by their exercises' ids. Each has just been pressed and judged again.
pub live baked = Map.of(course.exercises.filter_map(it => kept_for(it)), kept => kept)
pub live seal_count = course.exercises.count(it => is_sealed(it))
pub live is_shelf_unsaved = @shelf.has_failed

fn kept_for(exercise: Exercise) -> (Text, Baked)? { (exercise.id, try @shelf.value.find(exercise)) }

pub fn is_sealed(exercise: Exercise) -> Bool {
  @baked.get(exercise.id) is some(kept) and kept.earns_seal()
}

pub fn first_unbaked() -> Exercise? { course.exercises.first_where(it => not @baked.has(it.id)) }

// Unfinished work comes first, then a baked tablet, and then fresh clay.
pub fn resume(exercise: Exercise) -> Attempt {
  if @drafts.value.lines.get(exercise.id) is some(lines) { return Attempt(exercise, lines: lines) }
  kept = @baked.get(exercise.id) else return Attempt(exercise)
  Attempt.already_baked(kept)
}

// Whether another tab has changed the exercise's wet lines.
pub fn is_behind(exercise: Exercise) -> Bool {
  @known.lines.get(exercise.id) != @drafts.value.lines.get(exercise.id)
}

// Resumes from the drafts as they are now, so that this tab may save over them.
pub fn catch_up(exercise: Exercise) -> Attempt {
  @known = @drafts.value
  resume(exercise)
}

// A failed attempt isn't saved, so leaving the page flattens it too.
pub fn save(attempt: Attempt) {
  id = attempt.exercise.id
  if attempt.stage is :baked(made) {
    @shelf.change(it => it.keep(made))
  } else if @shelf.has_failed {
    // There may be room for it by now.
    @shelf.change(_ => {})
  }

  // Until the shelf is saved, the wet lines may be all that the browser has of a tablet on it.
  if @shelf.has_failed and @baked.has(id) { return }

  // A tab that was frozen hasn't heard what the others saved, and mustn't write over it.
  @drafts.read_again()
  if is_behind(attempt.exercise) { return }

  if attempt.is_wet() and not attempt.tablet.lines.is_empty() {
    @drafts.change(it => it.lines[id] = copy attempt.tablet.lines)
  } else {
    @drafts.change(it => _ = it.lines.swap_remove(id))
  }

  @known = @drafts.value
}
