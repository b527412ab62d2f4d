// The master's verdicts on divisions, against a model that never cuts a plot. It scatters grains of
// sand on the field, and takes those that are on the same side of every fence to be a share.
import ../rules/exercise { mark_name }
import ../rules/kiln { bake }
import ../rules/tablet { Stroke }
import ../words

type Place = (F64, F64)

// How many shares are asked for, the mark that they must reach, and the marks that are palms.
fn asked(id: Str) -> (Int, Int?, List<Int>) {
  match id {
    "cousins" => (6, none, [])
    "gate" => (4, 4, [])
    "orchard" => (4, none, [5, 6, 7, 8])
    "sisters" => (3, none, [])
    "sluice" => (3, 0, [])
    else => panic("write down what {id} asks for")
  }
}

fn lean(marks: [Place], line: Stroke, spot: Place) -> F64 {
  (a, b) = (marks[line.from], marks[line.to])
  (b.0 - a.0) * (spot.1 - a.1) - (b.1 - a.1) * (spot.0 - a.0)
}

// There are eight to a unit, set off so that none is on a line.
fn grains_within(marks: [Place], banks: [Stroke]) -> List<Place> {
  all = List.filled_by(
    192 * 144,
    at => ((F64(at % 192) + 0.4871) / 8.0, (F64(at / 192) + 0.5137) / 8.0),
  )
  all.filter(grain => banks.all(bank => lean(marks, bank, grain) > 0.0))
}

// Sand can't give an exact figure, so an unequal division has only a rough one.
type Expected = fair | said(Text) | smallest(F64)

fn model(id: Str, marks: [Place], grains: [Place], fences: [Stroke]) -> Expected {
  (heirs, gate, palms) = asked(id)
  for fence in fences {
    on_right = grains.count(grain => lean(marks, fence, grain) > 0.0)
    if on_right == 0 or on_right == grains.size {
      return :said("The fence {mark_name(fence.from)}{mark_name(fence.to)} doesn't cut the field.")
    }
  }

  var heaps = Map<Int, List<Place>>()
  for grain in grains {
    heaps.get_or_insert(sides(marks, fences, grain), []).push(grain)
  }

  if heaps.size != heirs {
    return :said("That makes {heaps.size} shares. He asked for {heirs}.")
  }

  least = F64(heaps.map((_, heap) => heap.size).sorted()[0]) / F64(grains.size)
  if least < 1.0 / F64(heirs) - 0.01 { return :smallest(least) }
  if gate is some(mark) {
    (x, y) = marks[mark]
    if not heaps.all((_, heap) => heap.any(grain => (grain.0 - x).hypot(grain.1 - y) < 0.5)) {
      return :said("Not every share reaches {mark_name(mark)}.")
    }
  }

  if palms.any(palm => fences.any(fence => lean(marks, fence, marks[palm]).abs() < 0.000001)) {
    return :said("A fence runs through a palm.")
  }

  with_palm = Set.of(palms.map(palm => sides(marks, fences, marks[palm])))
  if not palms.is_empty() and with_palm.size < heirs { return :said("Not every share has a palm.") }
  :fair
}

// A bit for each fence.
fn sides(marks: [Place], fences: [Stroke], spot: Place) -> Int {
  var bits = 0
  for fence in fences {
    bits = 2 * bits + if lean(marks, fence, spot) > 0.0 { 1 } else { 0 }
  }

  bits
}

test "every choice of the master's lines gets the verdict that sand would give" {
  set_time_limit(120s)
  it = exercises()[each(0..5)]
  tablet = it.replay(it.masters_lines())
  marks = tablet.marks.map(mark => mark.rounded())
  grains = grains_within(marks, tablet.banks)
  var choices: List<List<Stroke>> = [[]]
  for line in tablet.lines { choices += choices.map(chosen => chosen + [line]) }
  for fences in choices[1..] {
    var said = ""
    _ = bake(it, tablet, none, chosen: fences.reversed()) catch miss { said = words.miss(miss) }
    match model(it.id, marks, grains, fences) {
      :fair => expect (fences, said) == (fences, "")
      :said(expected) => expect (fences, said) == (fences, expected)
      :smallest(least) => {
        figure = said.words().list()[4]
        expect said
          == "The smallest share is {figure} of the field. He asked for 1/{asked(it.id).0}, exactly."
        numbers = figure.split('/').list().filter_map(number => number.to_float())
        expect (numbers[0] / numbers[1] - least).abs() < 0.005
      }
    }
  }
}
