// The fourth lesson. Several fences share a field among three heirs or more.
import ../rules/division { Division, Gate }
import ../rules/exercise { Exercise, Landmark, Step }
import ../rules/point { Point }

pub fn exercises() -> List<Exercise> { [cousins(), one_gate(), orchard(), sisters(), sluice()] }

fn cousins() -> Exercise {
  field = [Point(14, 2), Point(22, 16), Point(2, 16)]
  Exercise {
    id: "cousins",
    title: "Six Cousins",
    story: "Six cousins inherit their grandmother's field, and none will take a furrow less than "
      + "another. The stones D and E are at the middles of the sloping banks.",
    task: "Choose fences that make six equal shares.",
    hint: "A line from a corner to the middle of the far bank halves the field. There are three.",
    reason: "The two shares on each bank are equal, and each fence halves the field, so all six "
      + "are equal.",
    field,
    landmarks: [
      Landmark { feature: :stone, at: Point(8, 9) },
      Landmark { feature: :stone, at: Point(18, 9) },
    ],
    goal: :division(Division { field, heirs: 6 }),
    steps: [
      Step { from: "B", to: "D", remark: "This fence halves the field.", is_fence: true },
      Step { from: "C", to: "E", remark: "So does this, and they cross at F.", is_fence: true },
      Step { from: "A", to: "F", remark: "He hands in all three as fences.", is_fence: true },
    ],
  }
}

fn one_gate() -> Exercise {
  field = [Point(6, 4), Point(22, 4), Point(18, 15), Point(2, 15)]
  gate = Point(14, 4)
  Exercise {
    id: "gate",
    title: "One Gate",
    story: "Four brothers share a parallel-sided field, and none will drive his ox over another's "
      + "barley. The gate E is at the middle of the north bank.",
    task: "Choose fences that make four equal shares, each reaching the gate E.",
    hint: "Every fence starts at the gate. Halve the field first, and then halve each half.",
    reason: "Each share is a triangle that's as deep as the field, and half as wide.",
    field,
    landmarks: [Landmark { feature: :gate, at: gate }],
    goal: :division(Division { field, heirs: 4, gate: Gate { name: "E", at: gate } }),
    steps: [
      Step { from: "A", to: "C", remark: "Not every line is a fence. This is only a guide." },
      Step { from: "B", to: "D", remark: "So is this. F is the center." },
      Step { from: "E", to: "F", remark: "The first fence halves the field.", is_fence: true },
      Step { from: "E", to: "C", remark: "The second halves the eastern half.", is_fence: true },
      Step {
        from: "E",
        to: "D",
        remark: "The third halves the western. He hands in EF, EC and ED.",
        is_fence: true,
      },
    ],
  }
}

fn orchard() -> Exercise {
  field = [Point(3, 3), Point(21, 3), Point(21, 15), Point(3, 15)]
  palms = [Point(6, 5), Point(19, 7), Point(19, 11), Point(9, 14)]
  Exercise {
    id: "orchard",
    title: "The Orchard",
    story: "A gardener leaves his square-cornered orchard to four children. Each is to have one of "
      + "its four palms, and no fence may run through one. The stone E is at the middle of the "
      + "north bank.",
    task: "Choose fences that make four equal shares, each with a palm.",
    hint: "The diagonals would cost a palm. To fence straight across, find the center of one half.",
    reason: "Two fences through the middles of the banks leave four rectangles that are just alike.",
    field,
    landmarks: [Landmark { feature: :stone, at: Point(12, 3) }]
      + palms.map(at => Landmark { feature: :palm, at }),
    goal: :division(Division { field, heirs: 4, palms }),
    steps: [
      Step { from: "A", to: "C", remark: "This runs through the palm F, so it's only a guide." },
      Step { from: "B", to: "D", remark: "J is the center." },
      Step {
        from: "E",
        to: "J",
        remark: "The first fence halves the orchard, and marks K.",
        is_fence: true,
      },
      Step { from: "B", to: "K", remark: "Here's a diagonal of the eastern half." },
      Step { from: "C", to: "E", remark: "N is that half's center." },
      Step {
        from: "J",
        to: "N",
        remark: "This fence joins the centers. He hands in EJ and JN.",
        is_fence: true,
      },
    ],
  }
}

fn sisters() -> Exercise {
  field = [Point(8, 9), Point(18, 9), Point(22, 16), Point(2, 16)]
  Exercise {
    id: "sisters",
    title: "Three Sisters",
    story: "Three sisters inherit an ox's forehead, without a stone on it. Its south bank is "
      + "parallel to the north one, and just twice as long.",
    task: "Choose fences that make three equal shares.",
    hint: "A diagonal cuts off one sister's third. To halve the rest, give the ox its horns.",
    reason: "Each share is a triangle that's as deep as the field, and as wide as its north bank.",
    field,
    goal: :division(Division { field, heirs: 3 }),
    steps: [
      Step { from: "A", to: "D", remark: "Carry the west bank on, out of the field." },
      Step { from: "B", to: "C", remark: "The east bank meets it at E." },
      Step { from: "A", to: "C", remark: "This fence cuts off a third.", is_fence: true },
      Step { from: "B", to: "D", remark: "The other diagonal crosses it at F." },
      Step { from: "E", to: "F", remark: "H is the middle of the south bank." },
      Step {
        from: "A",
        to: "H",
        remark: "This fence halves the rest. He hands in AC and AH.",
        is_fence: true,
      },
    ],
  }
}

fn sluice() -> Exercise {
  field = [Point(3, 3), Point(21, 3), Point(21, 15), Point(3, 15)]
  Exercise {
    id: "sluice",
    title: "The Sluice",
    story: "Water enters this square-cornered field only at the corner A, and three heirs must "
      + "each have some. The stone E is at the middle of the north bank.",
    task: "Choose fences that make three equal shares, each reaching the corner A.",
    hint: "Each fence ends two thirds of the way along a far bank. Find a third of the west bank, "
      + "and carry it through the center.",
    reason: "Each outer share is half of a strip that's two thirds of the field, and that leaves a "
      + "third between them.",
    field,
    landmarks: [Landmark { feature: :stone, at: Point(12, 3) }],
    goal: :division(Division { field, heirs: 3, gate: Gate { name: "A", at: field[0] } }),
    steps: [
      Step { from: "A", to: "C", remark: "Press both diagonals." },
      Step { from: "B", to: "D", remark: "F is the center." },
      Step { from: "C", to: "E", remark: "G is a third of the way along one, as the shrine was." },
      Step { from: "D", to: "E", remark: "H is a third of the way along the other." },
      Step { from: "G", to: "H", remark: "So J is a third of the way down the west bank." },
      Step {
        from: "J",
        to: "F",
        remark: "K is 2/3 down the east bank. M is 2/7 across, and 3/7 down.",
      },
      Step { from: "A", to: "K", remark: "This fence cuts off a third.", is_fence: true },
      Step {
        from: "A",
        to: "M",
        remark: "This fence ends 2/3 along the south bank. He hands in AK and AM.",
        is_fence: true,
      },
    ],
  }
}
