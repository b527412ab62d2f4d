// What the browser keeps. The shelf of baked tablets and the drafts of wet ones each have a file in
// saved/, and this has what takes both: resuming an exercise, and saving a move.
//
// The two files have the same parts:
// - `stored` is only read, so it's always what the browser has.
// - `writer` is only set. It's a second slot for the same key, since once a slot's save has failed,
//   it no longer takes in what other tabs save, and its `change` never gets past that.
// - `waiting` is what this tab has made, and the browser hasn't yet had room for.
// - `whole` is `stored` with `waiting` added. It's what this tab shows, and what it would save.
import ./rules/attempt { Attempt }
import ./rules/exercise { Exercise }
import ./saved/drafts
import ./saved/shelf

// Unfinished work comes first, then a baked tablet, and then fresh clay.
pub fn resume(exercise: Exercise) -> Attempt {
  if drafts.resume(exercise) is some(attempt) { return attempt }
  shelved = shelf.baked.get(exercise.id) else return Attempt(exercise)
  Attempt.already_baked(shelved)
}

// Resumes from the drafts as they are now, so that this tab may save over them.
pub fn catch_up(exercise: Exercise) -> Attempt {
  drafts.follow_other_tabs()
  resume(exercise)
}

// A failed attempt isn't saved, so leaving the page flattens it too.
pub fn save(attempt: Attempt) {
  if attempt.stage is :baked(made) { shelf.add(made) }
  if shelf.needs_saving { shelf.save() }

  // Until the shelf is saved, the wet lines may be all that the browser has of a tablet on it.
  if shelf.needs_saving and shelf.baked.has(attempt.exercise.id) { return }
  drafts.save(attempt)
}
