// The first lesson. What a straight line through a center does.
import ../rules/exercise { Exercise, Landmark, Step }
import ../rules/goal { Portion, Way }
import ../rules/point { Point }

pub fn exercises() -> List<Exercise> { [well(), two_heirs(), third_stone(), fish_pond(), elbow()] }

fn well() -> Exercise {
  field = [Point(4, 4), Point(20, 4), Point(20, 14), Point(4, 14)]
  Exercise {
    id: "well",
    title: "The Well",
    story: "Ur-Nigar will dig one well for his barley, and he won't carry water a step farther to "
      + "one corner than to another.",
    task: "Mark the center of the field.",
    hint: "Stretch the string from a corner to the corner that's farthest from it.",
    reason: "The diagonals of a field with parallel sides cut each other in half.",
    field,
    goal: :way(Way { from: field[0], to: field[2], part: 1, whole: 2, is_center: true }),
    steps: [
      Step { from: "A", to: "C", remark: "The center is somewhere on this diagonal." },
      Step { from: "B", to: "D", remark: "It's on this one too, so it's where they cross." },
    ],
    answer: "E",
  }
}

fn two_heirs() -> Exercise {
  field = [Point(7, 4), Point(21, 4), Point(17, 14), Point(3, 14)]
  gate = Point(10, 4)
  Exercise {
    id: "heirs",
    title: "Two Heirs",
    story: "A father leaves his slanting field to two sons. Each must have as much land as the "
      + "other, and each must be able to use the gate.",
    task: "Press a line through the gate E that halves the field.",
    hint: "Turn this field half way round, and it looks the same. Which point stays still?",
    reason: "A half turn about the center swaps the two shares, so they're equal.",
    field,
    landmarks: [Landmark { feature: :gate, at: gate }],
    goal: :portion(Portion { plots: [field], whole: 2, through: gate }),
    steps: [
      Step { from: "A", to: "C", remark: "Begin as you did for the well." },
      Step { from: "B", to: "D", remark: "The diagonals cross at F, the center." },
      Step { from: "E", to: "F", remark: "Any line through the center halves this field." },
    ],
  }
}

fn third_stone() -> Exercise {
  field = [Point(9, 3), Point(21, 15), Point(3, 15)]
  Exercise {
    id: "stone",
    title: "The Stolen Stone",
    story: "A boundary stone stood at the exact middle of each bank. D and E are still there, but "
      + "someone has made a doorstep of the third.",
    task: "Mark the middle of the south bank, from C to B.",
    hint: "Join each stone to the corner that faces it.",
    reason: "The three lines from a triangle's corners to the middles of its sides meet at a point.",
    field,
    landmarks: [
      Landmark { feature: :stone, at: Point(6, 9) },
      Landmark { feature: :stone, at: Point(15, 9) },
    ],
    goal: :way(Way { from: field[2], to: field[1], part: 1, whole: 2 }),
    steps: [
      Step { from: "B", to: "D", remark: "The field would balance on this line." },
      Step { from: "C", to: "E", remark: "It would on this one too, so F is its center." },
      Step { from: "A", to: "F", remark: "From the third corner, the center points to G." },
    ],
    answer: "G",
  }
}

fn fish_pond() -> Exercise {
  field = [Point(2, 3), Point(22, 3), Point(22, 15), Point(2, 15)]
  pond = [Point(12, 11), Point(17, 10), Point(16, 13), Point(11, 14)]
  Exercise {
    id: "pond",
    title: "The Fish Pond",
    story: "Two sisters inherit a field with a parallel-sided pond. Each wants half of the barley and half "
      + "of the carp, and they'll pay for just one fence.",
    task: "Press one line that halves both the field and the pond.",
    hint: "The pond has a center of its own.",
    reason: "A line through both centers halves both shapes, and so the dry land as well.",
    field,
    pond,
    goal: :portion(Portion { plots: [field, pond], whole: 2 }),
    steps: [
      Step { from: "A", to: "C", remark: "Take the field first." },
      Step { from: "B", to: "D", remark: "K is its center." },
      Step { from: "E", to: "G", remark: "Now do the same for the pond." },
      Step { from: "F", to: "H", remark: "R is its center." },
      Step { from: "K", to: "R", remark: "One fence goes through both." },
    ],
  }
}

fn elbow() -> Exercise {
  field = [Point(4, 3), Point(13, 3), Point(13, 8), Point(20, 8), Point(20, 15), Point(4, 15)]
  Exercise {
    id: "elbow",
    title: "The Crooked Field",
    story: "The palace took one corner of this field for a granary. What's left must still be "
      + "shared between two brothers, who will count every furrow.",
    task: "Press one line that halves the field.",
    hint: "A bank stops at its corners, but a string laid along it doesn't. Make two plain fields.",
    reason: "The line halves each of the two rectangles, so it halves their sum.",
    field,
    goal: :portion(Portion { plots: [field], whole: 2 }),
    steps: [
      Step { from: "C", to: "D", remark: "Carry this bank on to G. Now there are two rectangles." },
      Step { from: "A", to: "C", remark: "Here's a diagonal of the northern one." },
      Step { from: "B", to: "G", remark: "I is its center." },
      Step { from: "D", to: "F", remark: "Here's a diagonal of the southern one." },
      Step { from: "E", to: "G", remark: "K is its center." },
      Step { from: "I", to: "K", remark: "The fence goes through both centers." },
    ],
  }
}
