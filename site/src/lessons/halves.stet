// The second lesson. Two parallel banks give a middle, and a middle gives a parallel.
import ../rules/exercise { Exercise, Landmark, Step }
import ../rules/goal { Canal, Portion, Way }
import ../rules/point { Point }

pub fn exercises() -> List<Exercise> { [dowry(), canal(), wedge(), palm(), widows_gate()] }

fn dowry() -> Exercise {
  field = [Point(3, 5), Point(11, 5), Point(11, 13), Point(3, 13)]
  Exercise {
    id: "dowry",
    title: "The Dowry",
    story: "Nin-Kalla's marriage will double her field toward the east. The only help is the stone "
      + "E, at the middle of her north bank.",
    task: "Mark the point in line with D and C that's twice as far from D as C is.",
    hint: "A, B and C make a triangle. Use it to find the middle of the east bank.",
    reason: "A line from A that has dropped half way at the east bank needs twice the width to "
      + "drop all the way.",
    field,
    landmarks: [Landmark { feature: :stone, at: Point(7, 5) }],
    goal: :way(Way { from: field[3], to: field[2], part: 2, whole: 1 }),
    steps: [
      Step { from: "D", to: "C", remark: "The new corner is somewhere along here." },
      Step { from: "B", to: "D", remark: "This halves the side AC of the triangle ABC." },
      Step { from: "C", to: "E", remark: "This halves AB, so F is that triangle's center." },
      Step {
        from: "A",
        to: "F",
        remark: "So this halves the east bank, and goes as far again to H.",
      },
    ],
    answer: "H",
  }
}

fn canal() -> Exercise {
  field = [Point(8, 2), Point(21, 16), Point(1, 16)]
  sluice = Point(5, 8)
  Exercise {
    id: "canal",
    title: "The New Canal",
    story: "A canal must run from the sluice E, and never draw nearer to the south bank, nor "
      + "farther from it. The stone D is at the middle of that bank.",
    task: "Press a line through E that's parallel to the south bank.",
    hint: "The line from A to D halves every canal that's level. Cross it from B, and then from C.",
    reason: "Lines from B and C that meet on AD cut the two sloping banks in the same proportion.",
    field,
    landmarks: [
      Landmark { feature: :stone, at: Point(11, 16) },
      Landmark { feature: :gate, at: sluice },
    ],
    goal: :canal(Canal { through: sluice, from: field[2], to: field[1] }),
    steps: [
      Step { from: "A", to: "D", remark: "This is the field's spine." },
      Step { from: "B", to: "E", remark: "The way to the sluice crosses the spine at F." },
      Step { from: "C", to: "F", remark: "Its twin from the other corner reaches G." },
      Step { from: "E", to: "G", remark: "G is just as far north as E." },
    ],
  }
}

fn wedge() -> Exercise {
  field = [Point(8, 8), Point(15, 8), Point(21, 16), Point(4, 16)]
  Exercise {
    id: "wedge",
    title: "The Ox's Forehead",
    story: "Scribes call this shape an ox's forehead: its north and south banks are parallel. The "
      + "brewer wants her door at the middle of the long one.",
    task: "Mark the middle of the south bank, from D to C.",
    hint: "Give the ox its horns: carry the sloping banks on until they meet.",
    reason: "Where the sides meet, where the diagonals cross and the middles of both parallel "
      + "banks are all in one line.",
    field,
    goal: :way(Way { from: field[3], to: field[2], part: 1, whole: 2 }),
    steps: [
      Step { from: "D", to: "A", remark: "Carry the west bank on, out of the field." },
      Step { from: "C", to: "B", remark: "The east bank meets it at E." },
      Step { from: "A", to: "C", remark: "Now for the diagonals." },
      Step { from: "B", to: "D", remark: "They cross at F, which isn't the center." },
      Step { from: "E", to: "F", remark: "But this line halves both banks, the south one at H." },
    ],
    answer: "H",
  }
}

fn palm() -> Exercise {
  field = [Point(4, 8), Point(20, 8), Point(20, 16), Point(4, 16)]
  Exercise {
    id: "palm",
    title: "The Date Palm",
    story: "This field has no stone to help you, and its sides never meet. But a date palm grows "
      + "in the waste land to the north, at no special place.",
    task: "Mark the middle of the south bank, from D to C.",
    hint: "Two lines from the palm will cut an ox's forehead out of this field.",
    reason: "Any point outside two parallel banks will do for the tip of the ox's horns.",
    field,
    landmarks: [Landmark { feature: :palm, at: Point(15, 3) }],
    goal: :way(Way { from: field[3], to: field[2], part: 1, whole: 2 }),
    steps: [
      Step { from: "E", to: "C", remark: "This cuts the north bank at F." },
      Step {
        from: "E",
        to: "D",
        remark: "This cuts it at G. Now D, G, F and C are an ox's forehead.",
      },
      Step { from: "D", to: "F", remark: "Here's one of its diagonals." },
      Step { from: "C", to: "G", remark: "The other crosses it at H." },
      Step { from: "E", to: "H", remark: "From the palm, H points to the middle, J." },
    ],
    answer: "J",
  }
}

fn widows_gate() -> Exercise {
  field = [Point(7, 3), Point(16, 3), Point(22, 15), Point(3, 15)]
  gate = Point(10, 3)
  Exercise {
    id: "widow",
    title: "The Widow's Gate",
    story: "A widow and her stepson share an ox's forehead, and one gate. The stones E and F are "
      + "at the middles of the sloping banks.",
    task: "Press a line through the gate G that halves the field.",
    hint: "The fence has to pass half way between the two stones. That's where four equal weights "
      + "at the corners would balance.",
    reason: "Both shares are as deep as each other, and as wide at their waists.",
    field,
    landmarks: [
      Landmark { feature: :stone, at: Point(5, 9) },
      Landmark { feature: :stone, at: Point(19, 9) },
      Landmark { feature: :gate, at: gate },
    ],
    goal: :portion(Portion { plots: [field], whole: 2, through: gate }),
    steps: [
      Step { from: "E", to: "F", remark: "This is the field's waist, and we want its middle." },
      Step { from: "A", to: "C", remark: "The waist halves this diagonal at H." },
      Step { from: "A", to: "F", remark: "The triangle ABC balances on this line." },
      Step { from: "B", to: "H", remark: "It does on this one too, so J is its center." },
      Step { from: "D", to: "J", remark: "With D, all four corners balance at L, on the waist." },
      Step { from: "G", to: "L", remark: "The fence goes from the gate through L." },
    ],
  }
}
