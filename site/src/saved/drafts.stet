// The lines on each tablet that's still wet.
// ../saved.stet explains `stored`, `writer`, `waiting` and `whole`.
import json { Json }
import storage
import ../rules/attempt { Attempt }
import ../rules/exercise { Exercise }
import ../rules/tablet { Stroke }

// One exercise's wet lines. A draft with none stands for one that's to be removed.
data Draft { lines: List<Stroke> = [], chosen: List<Stroke> = [] }

// The drafts as they're stored, by their exercises' ids. A map of `Draft` would be simpler, but
// players have saves with `lines` alone, and with `chosen` beside it those still open.
data Drafts { lines: Map<Text, List<Stroke>> = Map(), chosen: Map<Text, List<Stroke>> = Map() }
Drafts is Json

fn Drafts.get(self, id: Str) -> Draft? {
  Draft { lines: try @lines.get(id), chosen: @chosen.get(id) else [] }
}

fn Drafts.changed_to(self, changes: Map<Text, Draft>) -> Drafts {
  var changed = self
  for id, draft in changes {
    if draft.lines.is_empty() {
      _ = changed.lines.swap_remove(id)
      _ = changed.chosen.swap_remove(id)
    } else {
      changed.lines[id] = draft.lines
      changed.chosen[id] = draft.chosen
    }
  }

  changed
}

live stored = storage.slot("taut-string.drafts", Drafts {})
live writer = storage.slot("taut-string.drafts", Drafts {})
var waiting = Map<Text, Draft>()
live whole = @stored.value.changed_to(@waiting)

// What was stored when this tab last looked, by which it can tell that another has changed a draft.
var known = @stored.value

pub fn resume(exercise: Exercise) -> Attempt? {
  draft = try @whole.get(exercise.id)
  var attempt = Attempt(exercise, lines: draft.lines)
  attempt.choose_only(draft.chosen)
  attempt
}

// Whether another tab has changed the exercise's wet lines, or which are chosen.
pub fn is_behind(exercise: Exercise) -> Bool {
  @known.get(exercise.id) != @stored.value.get(exercise.id)
}

// The lines that another tab has saved for an exercise replace any that this one couldn't.
pub fn follow_other_tabs() {
  (before, now) = (copy @known, copy @stored.value)
  @waiting.retain((id, _) => before.get(id) == now.get(id))
  @known = @stored.value
}

// A tab that was frozen hasn't heard what the others saved, so this reads first.
pub fn save(attempt: Attempt) {
  @stored.read_again()
  if is_behind(attempt.exercise) { return }
  follow_other_tabs()
  @waiting[attempt.exercise.id] = if attempt.is_wet() {
    Draft { lines: attempt.tablet.lines, chosen: attempt.chosen }
  } else {
    Draft {}
  }

  @writer.set(@whole)
  if @writer.has_failed { return }
  @stored.read_again()
  @waiting.clear()
  @known = @stored.value
}
