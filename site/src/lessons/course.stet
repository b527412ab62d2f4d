// All of the homework, in the order that it's set.
import ../rules/exercise { Exercise }
import ../rules/master { is_replayable }
import ./centers
import ./halves
import ./heirs
import ./thirds

pub data Lesson { key title: Text, exercises: List<Exercise> }

pub const lessons: List<Lesson> = [
  Lesson { title: "Centers", exercises: centers.exercises() },
  Lesson { title: "Halves", exercises: halves.exercises() },
  Lesson { title: "Thirds and worse", exercises: thirds.exercises() },
  Lesson { title: "Many heirs", exercises: heirs.exercises() },
]

pub const exercises: List<Exercise> = lessons.flat_map(lesson => lesson.exercises)

// The build works these out, with the rules' own code, for the exercises that it ships.
const are_all_replayable: Bool = exercises.all(is_replayable)
const id_count: Int = Set.of(exercises.map(exercise => exercise.id)).size

// Every target comes from a construction that the page can replay, and each exercise has a place of
// its own on the shelf.
pub proof fn is_sound() { claim are_all_replayable and id_count == exercises.size }

pub fn find(id: Str) -> Exercise? { exercises.first_where(exercise => exercise.id == id) }

// The exercise's place in the course, counting from 1.
pub fn number(exercise: Exercise) -> Int {
  1 + (exercises.find_where(other => other.id == exercise.id) else panic("it's in the course"))
}
