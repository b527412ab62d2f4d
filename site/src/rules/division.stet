// Whether several fences divide a field fairly among its heirs.
import ./area { is_part }
import ./fraction { Fraction }
import ./goal { ShareCount, one_in }
import ./land { part_of }
import ./point { Point, are_in_line, side }
import ./shares { Fence, is_convex, is_cut, is_inside, is_on_edge, shares_left, whereabouts }
import ./tablet { Stroke }

pub data Gate { name: Text, at: Point }

// An equal share for each heir. Each must reach the gate, if there's one, and have a palm, if there
// are any.
pub data Division {
  field: List<Point>,
  heirs: ShareCount,
  gate: Gate? = none,
  palms: List<Point> = [],
} where is_convex(field)

// The master looks for these in this order.
pub type Flaw =
  | idle_fence(Stroke)
  | wrong_count(found: Int, wanted: Int)
  | unequal(smallest: Fraction, wanted: Fraction)
  | out_of_reach(gate: Text)
  | through_palm
  | without_palm

pub spec fn Division.is_done_by(self, fences: [Fence]) -> Bool {
  left = shares_left(@field, fences)
  (every fence in fences { is_cut(@field, fence) })
    and left.size == @heirs
    and (every share in left { is_part(one_in(@heirs), share, @field) })
    and (if @gate is some(gate) {
      every share in left { is_on_edge(gate.at, share) }
    } else {
      true
    })
    and (every fence in fences {
      every palm in @palms { not are_in_line(fence.a, fence.b, palm) }
    })
    and (@palms.is_empty() or every share in left {
      any palm in @palms { is_inside(palm, share) }
    })
}

// Whatever the flaw says was asked for, this division asks for.
pub spec fn Division.is_quoted_by(self, flaw: Flaw) -> Bool {
  match flaw {
    :wrong_count(_, wanted) => wanted == @heirs
    :unequal(_, wanted) => wanted.value() == one_in(@heirs)
    :out_of_reach(name) => @gate is some(gate) and gate.name == name
    else => true
  }
}

// Returns the first thing that's wrong with the fences, or none if nothing is.
pub fn Division.flaw(self, fences: [Fence]) -> Flaw? {
  claim (result is none) == @is_done_by(fences)
  claim if result is some(flaw) { @is_quoted_by(flaw) }
  claim match result {
    some(:idle_fence(stroke)) => any fence in fences {
      fence.stroke == stroke and not is_cut(@field, fence)
    }
    some(:wrong_count(found, _)) => found == shares_left(@field, fences).size
    some(:unequal(found, _)) => any share in shares_left(@field, fences) {
      is_part(found.value(), share, @field)
    }
    else => true
  }

  if fences.first_where(fence => not fence.cuts(@field)) is some(idle) {
    return :idle_fence(idle.stroke)
  }

  left = shares_left(@field, fences)
  if left.size != @heirs { return :wrong_count(left.size, @heirs) }

  (parts, wanted) = (left.map(share => part_of(share, @field)), Fraction(1, @heirs))
  if not parts.all(part => part.equals(wanted)) { return :unequal(smallest(parts), wanted) }
  if @gate is some(gate) and not left.all(share => whereabouts(gate.at, share) == :on_edge) {
    return :out_of_reach(gate.name)
  }

  if @palms.is_empty() { return none }
  if fences.any(fence => @palms.any(palm => side(fence.a, fence.b, palm).is_zero())) {
    return :through_palm
  }

  if not left.all(share => @palms.any(palm => whereabouts(palm, share) == :inside)) {
    return :without_palm
  }

  none
}

fn smallest(parts: [Fraction]) -> Fraction {
  claim parts.has(result)

  var least = parts[0]
  for part in parts {
    if part.is_less_than(least) { least = part }
  }

  least
}
