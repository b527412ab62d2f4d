// What the stories and tasks tell the player, checked against the marks. The geometry here is in
// whole numbers, and shares no code with the rules.
import ../rules/division { Division, Gate }
import ../rules/exercise { Exercise, Feature, Landmark }
import ../rules/goal { Answer, Canal, Goal, Portion, Way }
import ../rules/master { is_replayable }
import ../rules/point { Point }
import ../rules/tablet { height, width }
import ../words
import ./course

type Compass = north | south | west

// Marks are named by their letters, and a bank by those of its two corners.
type Fact =
  | stone_halves(Text, Text)
  | parallel(Text, Text)
  | longer(Text, Text)
  | faces(Text, Compass)
  | gate_in(Text, Text)
  | palm_beyond(Text, Text)
  | is_rectangle
  | gate_halves(Text, Text)
  | twice_as_long(Text, Text)
  | palm_within(Text)

// Each phrase of a story or a task, with what has to be so for it to be true. The shape of the
// field is here too, where the player is left to see it in the drawing.
fn told_in(id: Str) -> List<(Text, List<Fact>)> {
  parallelogram = [Fact.parallel("AB", "DC"), :parallel("AD", "BC")]
  north_stone = [Fact.stone_halves("E", "AB"), :faces("AB", :north)]
  south = [Fact.faces("DC", :south)]
  match id {
    "well" => [("a step farther to one corner than to another", [:is_rectangle])]
    "heirs" => [("his slanting field", parallelogram), ("the gate E", [:gate_in("E", "AB")])]
    "stone" => [
      (
        "middle of each bank. D and E are still there",
        [:stone_halves("D", "AC"), :stone_halves("E", "AB")],
      ),
      ("south bank, from C to B", [:faces("CB", :south)]),
    ]
    "pond" => [
      ("a field", [:is_rectangle]),
      ("a parallel-sided pond", [:parallel("EF", "HG"), :parallel("EH", "FG")]),
    ]
    "elbow" => [
      (
        "took one corner of this field",
        [
          :parallel("AB", "CD"), :parallel("AB", "FE"), :parallel("AF", "BC"),
          :parallel("AF", "DE"),
        ],
      ),
    ]
    "dowry" => [
      ("double her field toward the east", [Fact.is_rectangle, :faces("AD", :west)]),
      ("the stone E, at the middle of her north bank", north_stone),
    ]
    "canal" => [
      ("from the sluice E", [:gate_in("E", "AC")]),
      ("to the south bank", [:faces("CB", :south)]),
      ("The stone D is at the middle of that bank", [:stone_halves("D", "CB")]),
    ]
    "wedge" => [
      ("its north and south banks are parallel", [:faces("AB", :north), :parallel("AB", "DC")]),
      ("the middle of the long one", [:longer("DC", "AB")]),
      ("south bank, from D to C", south),
    ]
    "palm" => [
      ("its sides never meet", parallelogram),
      (
        "palm grows in the waste land to the north",
        [:palm_beyond("E", "AB"), :faces("AB", :north)],
      ),
      ("south bank, from D to C", south),
    ]
    "widow" => [
      ("an ox's forehead", [:faces("AB", :north), :parallel("AB", "DC")]),
      (
        "The stones E and F are at the middles of the sloping banks",
        [:stone_halves("E", "AD"), :stone_halves("F", "BC")],
      ),
      ("the gate G", [:gate_in("G", "AB")]),
    ]
    "shrine" => [
      ("straight from A to C", parallelogram),
      ("The stone E is at the middle of the north bank", north_stone),
    ]
    "third" => [
      (
        "The stone E is at the middle of the west bank",
        [:stone_halves("E", "AD"), :faces("AD", :west)],
      ),
      ("south bank, going from D to C", south + [:is_rectangle]),
    ]
    "temple" => [
      ("at the corner A", [:is_rectangle]),
      ("The stone E is at the middle of the north bank", north_stone),
    ]
    "seventh" => [
      (
        "The stones E and F are at the middles of their banks",
        north_stone + [:stone_halves("F", "AD")],
      ),
      ("south bank, going from D to C", south + [:is_rectangle]),
    ]
    "examination" => [
      ("a field, a palm", [:is_rectangle, :palm_beyond("E", "AB")]),
      ("south bank, going from D to C", south),
    ]
    "cousins" => [
      (
        "The stones D and E are at the middles of the sloping banks",
        [:stone_halves("D", "AC"), :stone_halves("E", "AB"), :faces("CB", :south)],
      ),
    ]
    "gate" => [
      ("a parallel-sided field", parallelogram),
      (
        "The gate E is at the middle of the north bank",
        [:gate_halves("E", "AB"), :faces("AB", :north)],
      ),
    ]
    "orchard" => [
      ("square-cornered orchard", [:is_rectangle]),
      ("its four palms", ["F", "G", "H", "I"].map(palm => Fact.palm_within(palm))),
      ("The stone E is at the middle of the north bank", north_stone),
    ]
    "sisters" => [
      (
        "Its south bank is parallel to the north one",
        south + [:faces("AB", :north), :parallel("AB", "DC")],
      ),
      ("just twice as long", [:twice_as_long("DC", "AB")]),
    ]
    "sluice" => [
      ("square-cornered field", [:is_rectangle]),
      ("The stone E is at the middle of the north bank", north_stone),
    ]
    else => panic("write down what the story of {id} tells the player")
  }
}

// The goal that a player would read in the task.
fn asked_in(it: Exercise) -> Goal {
  match it.task {
    "Mark the center of the field." =>
      :way(Way { from: mark(it, 'A'), to: mark(it, 'C'), part: 1, whole: 2, is_center: true })
    "Mark the middle of the south bank, from C to B." => way(it, "CB", 1, 2)
    "Mark the middle of the south bank, from D to C." => way(it, "DC", 1, 2)
    "Mark the point in line with D and C that's twice as far from D as C is." => way(it, "DC", 2, 1)
    "Mark the point a third of the way from A to C." => way(it, "AC", 1, 3)
    "Mark a third of the south bank, going from D to C." => way(it, "DC", 1, 3)
    "Mark a seventh of the south bank, going from D to C." => way(it, "DC", 1, 7)
    "Press a line through the gate E that halves the field." => portion(it, 'E', 2)
    "Press a line through the gate G that halves the field." => portion(it, 'G', 2)
    "Press a line through A that cuts off a third of the field." => portion(it, 'A', 3)
    "Press one line that halves the field." => :portion(Portion { plots: [it.field], whole: 2 })
    "Press one line that halves both the field and the pond." =>
      :portion(Portion { plots: [it.field, it.pond], whole: 2 })
    "Press a line through E that's parallel to the south bank." =>
      :canal(Canal { through: mark(it, 'E'), from: mark(it, 'C'), to: mark(it, 'B') })
    "Choose fences that make six equal shares." => :division(Division { field: it.field, heirs: 6 })
    "Choose fences that make three equal shares." =>
      :division(Division { field: it.field, heirs: 3 })
    "Choose fences that make four equal shares, each reaching the gate E." => reaching(it, "E", 4)
    "Choose fences that make three equal shares, each reaching the corner A." =>
      reaching(it, "A", 3)
    "Choose fences that make four equal shares, each with a palm." => {
      palms = it.landmarks.filter(landmark => landmark.feature == :palm).map(palm => palm.at)
      :division(Division { field: it.field, heirs: 4, palms })
    }
    else => panic("write down what \"{it.task}\" asks for")
  }
}

test "each task asks for just what the judge looks for" {
  for it in course.exercises { expect (it.id, asked_in(it)) == (it.id, it.goal) }
}

// What the master says of each wrong mark on his finished tablet, or each wrong line through two.
fn reasons_given(it: Exercise) -> List<Text> {
  marks = it.replay(it.masters_lines()).marks
  var answers = List<Answer>()
  for at, spot in marks {
    if it.goal.wants_mark() {
      answers.push(:mark(spot))
    } else {
      for other in marks[..at] { answers.push(:line(other, spot)) }
    }
  }

  answers.filter_map(answer => it.goal.miss(answer)).map(wrong => words.miss(wrong))
}

test "the master speaks of a way or its line if and only if the task names both of its ends" {
  for it in course.exercises {
    :way(asked) = it.goal else continue
    named = letters_in(it.task).map(letter => mark(it, letter))
    for reason in reasons_given(it) {
      expect (it.id, reason, reason.contains("way") or reason.contains("line"))
        == (it.id, reason, named.has(asked.from) and named.has(asked.to))
    }
  }
}

// How the master would put the figure that's in the task, if it has one.
fn figure_in(task: Str) -> Text? {
  figures = [
    ("Mark the middle of", "1/2 of the way"),
    ("twice as far", "twice the way"),
    ("a third of the way", "1/3 of the way"),
    ("a third of the south bank", "1/3 of the way"),
    ("a seventh of the south bank", "1/7 of the way"),
    ("halves", "1/2"),
    ("cuts off a third", "1/3"),
  ]

  figures.first_where(((phrase, _)) => task.contains(phrase))?.1
}

// What he says of a division is compared with a model, in heirs.tests.
test "when the master says what he asked for, it's what the task asked for" {
  for it in course.exercises.filter(it => not it.goal.wants_fences()) {
    quoted = reasons_given(it).filter_map(reason => reason.cut_text("He asked for ").1.map(Text))
    expect (it.id, quoted.is_empty()) == (it.id, figure_in(it.task) is none)
    figure = figure_in(it.task) else continue
    for said in quoted { expect (it.id, said) == (it.id, "{figure}, exactly.") }
  }
}

test "whatever a story says about its field is so" {
  for it in course.exercises {
    for (phrase, facts) in told_in(it.id) {
      expect (it.id, phrase, "{it.story} {it.task}".contains(phrase)) == (it.id, phrase, true)
      expect (it.id, facts.filter(fact => not holds(it, fact))) == (it.id, [])
    }
  }
}

test "no story has a middle, a parallel, a letter or a landmark that isn't checked above" {
  for it in course.exercises {
    var rest = it.story
    for (phrase, _) in told_in(it.id) { rest = rest.replace(phrase, "") }
    expect (it.id, rest.contains("middle") or rest.contains("parallel")) == (it.id, false)

    // "A" begins several sentences.
    expect (it.id, letters_in(rest).filter(letter => letter != 'A')) == (it.id, [])
    facts = told_in(it.id).flat_map(told => told.1)
    placed = facts.count(
      fact => fact is :stone_halves(_, _)
        | :gate_in(_, _)
        | :gate_halves(_, _)
        | :palm_beyond(_, _)
        | :palm_within(_)
    )
    expect (it.id, placed) == (it.id, it.landmarks.size)
  }
}

test "a hint or a remark only names marks that are there by then" {
  for it in course.exercises {
    for count, words in [it.hint] + it.steps.map(step => step.remark) {
      marks = it.replay(it.masters_lines()[..count]).marks
      expect (words, letters_in(words).all(letter => Int(letter - 'A') < marks.size))
        == (words, true)
    }
  }
}

test "the lone palms really are at no special place" (east: Nudge, south: Nudge) {
  for it in course.exercises.filter(
    it => it.landmarks.map(landmark => landmark.feature) == [:palm]
  ) {
    (x, y) = place(it, 'E')
    palm = Landmark { feature: :palm, at: Point(100 * x + east, 100 * y + south, over: 100) }
    expect is_replayable(Exercise { ..it, landmarks: [palm] })
  }
}

type Nudge = Int where -50 <= it <= 50

// A plot whose banks crossed would have land that counts twice, or less than nothing.
test "every mark starts inside the frame, and no two banks touch except at their corner" {
  for it in course.exercises {
    tablet = it.fresh_tablet()
    spots = tablet.marks.map(whole_numbers)
    expect spots.all(((x, y)) => 0 < x < width and 0 < y < height)
    for at, first in tablet.banks {
      for second in tablet.banks[..at] {
        (a, b, c, d) = (spots[first.from], spots[first.to], spots[second.from], spots[second.to])
        if b == c or d == a { continue }
        expect lean(a, b, c) * lean(a, b, d) > 0 or lean(c, d, a) * lean(c, d, b) > 0
      }
    }
  }
}

fn holds(it: Exercise, fact: Fact) -> Bool {
  match fact {
    :stone_halves(stone, bank) => stands(it, :stone, stone) and is_middle(it, stone, bank)
    :parallel(first, second) => lean((0, 0), span(it, first), span(it, second)) == 0
    :longer(first, second) => squared(span(it, first)) > squared(span(it, second))
    :faces(bank, compass) => {
      (a, b) = ends(it, bank)
      farthest = it.field.map(corner => toward(compass, whole_numbers(corner))).max()
      farthest == toward(compass, a) and farthest == toward(compass, b)
    }
    :gate_in(gate, bank) => {
      (a, b) = ends(it, bank)
      spot = place(it, gate[0])
      stands(it, :gate, gate) and lean(a, b, spot) == 0 and min(a.0, b.0) < spot.0 < max(a.0, b.0)
    }
    :palm_beyond(palm, bank) => {
      (a, b) = ends(it, bank)
      stands(it, :palm, palm) and lean(a, b, place(it, palm[0])) * lean(a, b, place(it, 'C')) < 0
    }
    :gate_halves(gate, bank) => stands(it, :gate, gate) and is_middle(it, gate, bank)
    :twice_as_long(first, second) => squared(span(it, first)) == 4 * squared(span(it, second))
    :palm_within(palm) => stands(it, :palm, palm) and ["AB", "BC", "CD", "DA"].all(bank => {
      (a, b) = ends(it, bank)
      lean(a, b, place(it, palm[0])) > 0
    })
    :is_rectangle => {
      (top, side) = (span(it, "AB"), span(it, "AD"))
      it.field.size == 4 and top == span(it, "DC") and top.0 * side.0 + top.1 * side.1 == 0
    }
  }
}

fn is_middle(it: Exercise, letter: Str, bank: Str) -> Bool {
  (a, b) = ends(it, bank)
  (x, y) = place(it, letter[0])
  (2 * x, 2 * y) == (a.0 + b.0, a.1 + b.1)
}

fn way(it: Exercise, letters: Str, part: Int, whole: Int) -> Goal {
  :way(Way { from: mark(it, letters[0]), to: mark(it, letters[1]), part, whole })
}

fn portion(it: Exercise, gate: u8, whole: Int) -> Goal {
  :portion(Portion { plots: [it.field], whole, through: mark(it, gate) })
}

fn reaching(it: Exercise, name: Str, heirs: Int) -> Goal {
  :division(Division { field: it.field, heirs, gate: Gate { name, at: mark(it, name[0]) } })
}

fn stands(it: Exercise, feature: Feature, letter: Str) -> Bool {
  it.landmarks.has(Landmark { feature, at: mark(it, letter[0]) })
}

// The letters of the words that are all capitals, such as "E," and "ABC".
fn letters_in(text: Str) -> List<u8> {
  words = text.words().list().filter(word => not word.bytes.any(c => c is 'a'..='z'))
  words.flat_map(word => word.bytes.filter(c => c is 'A'..='Z'))
}

fn mark(it: Exercise, letter: u8) -> Point { it.fresh_tablet().marks[Int(letter - 'A')] }
fn place(it: Exercise, letter: u8) -> (Int, Int) { whole_numbers(mark(it, letter)) }

fn whole_numbers(point: Point) -> (Int, Int) {
  (some(x), some(y), some(1)) = (point.x.to_int(), point.y.to_int(), point.w.to_int())
    else panic("an exercise's own marks are at whole numbers")
  (x, y)
}

fn ends(it: Exercise, bank: Str) -> ((Int, Int), (Int, Int)) {
  (place(it, bank[0]), place(it, bank[1]))
}

fn span(it: Exercise, bank: Str) -> (Int, Int) {
  (a, b) = ends(it, bank)
  (b.0 - a.0, b.1 - a.1)
}

fn squared(span: (Int, Int)) -> Int { span.0 * span.0 + span.1 * span.1 }

fn lean(a: (Int, Int), b: (Int, Int), c: (Int, Int)) -> Int {
  (b.0 - a.0) * (c.1 - a.1) - (b.1 - a.1) * (c.0 - a.0)
}

fn toward(compass: Compass, spot: (Int, Int)) -> Int {
  match compass {
    :north => -spot.1
    :south => spot.1
    :west => -spot.0
  }
}
