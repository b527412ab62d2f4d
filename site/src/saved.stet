// What the browser keeps: the shelf of baked tablets, and the lines on any that are still wet.
import json { Json }
import storage
import ./lessons/course
import ./rules/attempt { Attempt }
import ./rules/exercise { Exercise }
import ./rules/kiln { Baked, Shelf }
import ./rules/tablet { Stroke }

data Drafts { lines: Map<Text, List<Stroke>> = Map(), chosen: Map<Text, List<Stroke>> = Map() }
Drafts is Json

// One exercise's part of those.
data Draft { lines: List<Stroke> = [], chosen: List<Stroke> = [] }

// These are only read, so they're always what the browser has.
live shelf = storage.slot("taut-string.shelf", Shelf {})
live drafts = storage.slot("taut-string.drafts", Drafts {})

// These are only set. Once a slot's save has failed, it no longer takes in what other tabs save,
// and its `change` never gets past that.
live shelf_writer = storage.slot("taut-string.shelf", Shelf {})
live drafts_writer = storage.slot("taut-string.drafts", Drafts {})

// What this tab has made, and the browser hasn't yet had room for. The oldest tablet is first, and
// an exercise with no lines is one whose draft is to be removed.
var unsaved_tablets = List<Baked>()
var unsaved_drafts = Map<Text, Draft>()

// The drafts as this tab last knew them, by which it can tell that another tab has changed one.
var known = @drafts.value

// The baked tablets by their exercises' ids. Each has just been pressed and judged again.
pub live baked = Map.of(course.exercises.filter_map(it => kept_for(it)), kept => kept)
pub live seal_count = course.exercises.count(it => is_sealed(it))
live is_shelf_unsaved = not @unsaved_tablets.is_empty()

// These are what this tab shows, and what it would save.
live whole_shelf = @shelf.value.keeping(@unsaved_tablets)
live whole_drafts = @drafts.value.changed_to(@unsaved_drafts)

fn Drafts.get(self, id: Str) -> Draft? {
  Draft { lines: try @lines.get(id), chosen: @chosen.get(id) else [] }
}

fn Drafts.changed_to(self, changes: Map<Text, Draft>) -> Drafts {
  var changed = self
  for id, draft in changes {
    if draft.lines.is_empty() {
      _ = changed.lines.swap_remove(id)
      _ = changed.chosen.swap_remove(id)
    } else {
      changed.lines[id] = draft.lines
      changed.chosen[id] = draft.chosen
    }
  }

  changed
}

fn kept_for(exercise: Exercise) -> (Text, Baked)? { (exercise.id, try @whole_shelf.find(exercise)) }

pub fn is_sealed(exercise: Exercise) -> Bool {
  @baked.get(exercise.id) is some(kept) and kept.earns_seal()
}

// Whether the browser has the very tablet that the shelf holds for the exercise.
pub fn has_saved(exercise: Exercise) -> Bool {
  @baked.has(exercise.id)
    and @shelf.value.constructions.get(exercise.id) == @whole_shelf.constructions.get(exercise.id)
}

pub fn first_unbaked() -> Exercise? { course.exercises.first_where(it => not @baked.has(it.id)) }

// Unfinished work comes first, then a baked tablet, and then fresh clay.
pub fn resume(exercise: Exercise) -> Attempt {
  if @whole_drafts.get(exercise.id) is some(draft) {
    var attempt = Attempt(exercise, lines: draft.lines)
    attempt.choose_only(draft.chosen)
    return attempt
  }

  kept = @baked.get(exercise.id) else return Attempt(exercise)
  Attempt.already_baked(kept)
}

// Whether another tab has changed the exercise's wet lines, or which are chosen.
pub fn is_behind(exercise: Exercise) -> Bool {
  @known.get(exercise.id) != @drafts.value.get(exercise.id)
}

// Resumes from the drafts as they are now, so that this tab may save over them.
pub fn catch_up(exercise: Exercise) -> Attempt {
  follow_drafts()
  resume(exercise)
}

// The lines that another tab has saved for an exercise replace any that this one couldn't.
fn follow_drafts() {
  (before, now) = (copy @known, copy @drafts.value)
  @unsaved_drafts.retain((id, _) => before.get(id) == now.get(id))
  @known = @drafts.value
}

// A failed attempt isn't saved, so leaving the page flattens it too.
pub fn save(attempt: Attempt) {
  if attempt.stage is :baked(made) { @unsaved_tablets.push(made) }
  if @is_shelf_unsaved { save_shelf() }

  // Until the shelf is saved, the wet lines may be all that the browser has of a tablet on it.
  if @is_shelf_unsaved and @baked.has(attempt.exercise.id) { return }
  save_draft(attempt)
}

// A tab that was frozen hasn't heard what the others saved, so this and `save_draft` read first.
fn save_shelf() {
  @shelf.read_again()
  @shelf_writer.set(@whole_shelf)
  if @shelf_writer.has_failed { return }
  @shelf.read_again()
  @unsaved_tablets.clear()
}

fn save_draft(attempt: Attempt) {
  @drafts.read_again()
  if is_behind(attempt.exercise) { return }
  follow_drafts()
  @unsaved_drafts[attempt.exercise.id] = if attempt.is_wet() {
    Draft { lines: attempt.tablet.lines, chosen: attempt.chosen }
  } else {
    Draft {}
  }

  @drafts_writer.set(@whole_drafts)
  if @drafts_writer.has_failed { return }
  @drafts.read_again()
  @unsaved_drafts.clear()
  @known = @drafts.value
}
