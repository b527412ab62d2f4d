// One exercise, with its tablet and everything that's said about it.
import ./board { Board }
import ./lessons/course
import ./rules/exercise { Exercise }

pub view Desk(exercise: Exercise) {
  <div class="desk">
    <Brief exercise={exercise}/>
    <Board exercise={exercise} tablet={exercise.fresh_tablet()}/>
  </div>
}

view Brief(exercise: Exercise) {
  <section class="brief">
    <p class="eyebrow">"Tablet {course.number(exercise)} of {course.exercises.size}"</p>
    <h2>{exercise.title}</h2>
    <p class="story">{exercise.story}</p>
    <p class="task">{exercise.task}</p>
  </section>
}
