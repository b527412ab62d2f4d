// The third lesson. Halves make thirds, and stranger parts than that.
import ../rules/exercise { Exercise, Landmark, Step }
import ../rules/goal { Portion, Way }
import ../rules/point { Point }

pub fn exercises() -> List<Exercise> { [shrine(), third(), temple(), seventh(), examination()] }

fn shrine() -> Exercise {
  field = [Point(6, 3), Point(22, 3), Point(18, 15), Point(2, 15)]
  Exercise {
    id: "shrine",
    title: "The Wayside Shrine",
    story: "A path will run straight from A to C, with a shrine to Nisaba a third of the way along "
      + "it. The stone E is at the middle of the north bank.",
    task: "Mark the point a third of the way from A to C.",
    hint: "From A to E is half as far as from D to C. Make two triangles that touch at their tips.",
    reason: "The triangle on AE is half the size of the one on DC, so it takes one part of the "
      + "path, and leaves two.",
    field,
    landmarks: [Landmark { feature: :stone, at: Point(14, 3) }],
    goal: :way(Way { from: field[0], to: field[2], part: 1, whole: 3 }),
    steps: [
      Step { from: "A", to: "C", remark: "Here's the path." },
      Step { from: "D", to: "E", remark: "A line to the middle of a bank cuts off a third, at F." },
    ],
    answer: "F",
  }
}

fn third() -> Exercise {
  field = [Point(4, 3), Point(20, 3), Point(20, 15), Point(4, 15)]
  Exercise {
    id: "third",
    title: "The Youngest Son",
    story: "The youngest of three sons is owed a third of the bank along the road, and doesn't "
      + "trust his brothers' pacing. The stone E is at the middle of the west bank.",
    task: "Mark a third of the south bank, going from D to C.",
    hint: "You can find a third of a diagonal. This field has two of them.",
    reason: "Two points that are each a third of the way across give a line that's a third of the "
      + "way across.",
    field,
    landmarks: [Landmark { feature: :stone, at: Point(4, 9) }],
    goal: :way(Way { from: field[3], to: field[2], part: 1, whole: 3 }),
    steps: [
      Step { from: "A", to: "C", remark: "Press both diagonals." },
      Step { from: "B", to: "D", remark: "Their crossing isn't needed today." },
      Step { from: "B", to: "E", remark: "G is a third of the way along one, as the shrine was." },
      Step { from: "C", to: "E", remark: "H is a third of the way along the other." },
      Step { from: "G", to: "H", remark: "Together, they carry that third down to J." },
    ],
    answer: "J",
  }
}

fn temple() -> Exercise {
  field = [Point(3, 3), Point(21, 3), Point(21, 15), Point(3, 15)]
  Exercise {
    id: "temple",
    title: "The Temple's Share",
    story: "The temple of Enlil takes a third of this field, and the priests want their fence to "
      + "start at the corner A. The stone E is at the middle of the north bank.",
    task: "Press a line through A that cuts off a third of the field.",
    hint: "A fence that ends two thirds of the way down the east bank would do. What does it pass?",
    reason: "The triangle is half of a strip that's two thirds of the field.",
    field,
    landmarks: [Landmark { feature: :stone, at: Point(12, 3) }],
    goal: :portion(Portion { plots: [field], whole: 3, through: field[0] }),
    steps: [
      Step { from: "A", to: "C", remark: "Find the center first." },
      Step { from: "B", to: "D", remark: "It's F." },
      Step { from: "E", to: "F", remark: "This halves the field, and marks G on the south bank." },
      Step { from: "B", to: "G", remark: "Here's a diagonal of the eastern half." },
      Step { from: "C", to: "E", remark: "J is that half's center: 3/4 across, and 1/2 down." },
      Step { from: "A", to: "J", remark: "So at the east bank, this line is 2/3 down." },
    ],
  }
}

fn seventh() -> Exercise {
  field = [Point(2, 2), Point(22, 2), Point(22, 16), Point(2, 16)]
  Exercise {
    id: "seventh",
    title: "Seven Daughters",
    story: "No table in the school can divide by seven, and the master is smiling. The stones E "
      + "and F are at the middles of their banks.",
    task: "Mark a seventh of the south bank, going from D to C.",
    hint: "Lines from the stones to the far corners make fifths. The line between the stones makes "
      + "quarters.",
    reason: "The last line goes one step west for every seven south, and 1/4 less 3/28 is 1/7.",
    field,
    landmarks: [
      Landmark { feature: :stone, at: Point(12, 2) },
      Landmark { feature: :stone, at: Point(2, 9) },
    ],
    goal: :way(Way { from: field[3], to: field[2], part: 1, whole: 7 }),
    steps: [
      Step { from: "D", to: "E", remark: "Join one stone to a far corner." },
      Step { from: "C", to: "F", remark: "Then the other. G is 1/5 across, and 3/5 down." },
      Step { from: "A", to: "C", remark: "Here's the diagonal." },
      Step { from: "E", to: "F", remark: "I is 1/4 across, and 1/4 down." },
      Step { from: "I", to: "G", remark: "From a quarter through a fifth comes a seventh, at K." },
    ],
    answer: "K",
  }
}

fn examination() -> Exercise {
  field = [Point(3, 8), Point(21, 8), Point(21, 16), Point(3, 16)]
  Exercise {
    id: "examination",
    title: "The Examination",
    story: "The master has pulled up every stone. There's a field, a palm and your string. Do this, "
      + "and he'll trust you with larger families.",
    task: "Mark a third of the south bank, going from D to C.",
    hint: "Find the middle, as you did with the other palm. Then treat the ox's forehead as if it "
      + "were the shrine's field.",
    reason: "Lines from the palm carry any part of one level line to the same part of another.",
    field,
    landmarks: [Landmark { feature: :palm, at: Point(10, 2) }],
    goal: :way(Way { from: field[3], to: field[2], part: 1, whole: 3 }),
    steps: [
      Step { from: "E", to: "C", remark: "Cut out an ox's forehead, as before." },
      Step { from: "E", to: "D", remark: "Its corners are D, G, F and C." },
      Step { from: "D", to: "F", remark: "Here's one of its diagonals." },
      Step { from: "C", to: "G", remark: "The other crosses it at H." },
      Step { from: "E", to: "H", remark: "J is the middle of the south bank." },
      Step { from: "G", to: "J", remark: "A line to the middle cuts the diagonal at K." },
      Step { from: "E", to: "K", remark: "From the palm, K points to the third, M." },
    ],
    answer: "M",
  }
}
