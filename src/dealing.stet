// Chooses the two recipes that a volunteer is dealt.
import random { Rng }
import ../share/plan { Line }
import ../share/recipe { wording }

// Three digits suggest no order or rank, as A and B would.
pub type Code = Int where 100 <= it <= 999

// The changes in `shared` are in both batches, and `tested` is in just the one with `changed_code`.
pub data Pair {
  ruled_out: List<Int>,
  tested: Int,
  shared: List<Int>,
  usual_code: Code,
  changed_code: Code,
}
  where usual_code != changed_code
    and not shared.has(tested)
    and not ruled_out.has(tested)
    and every id in shared { not ruled_out.has(id) }

// The order to bake them in. The codes are random, so this doesn't tell which has the change.
pub fn Pair.codes(self) -> List<Code> {
  if @usual_code < @changed_code {
    [@usual_code, @changed_code]
  } else {
    [@changed_code, @usual_code]
  }
}

// The changes that are in one of its batches.
pub fn Pair.mix(self, code: Code) -> List<Int> {
  if code == @changed_code { @shared + [@tested] } else { @shared }
}

// The same pair for a cook who has ruled out these changes, or none if it has one of them.
pub fn Pair.ruling_out(self, ruled_out: [Int]) -> Pair? {
  if ruled_out.has(@tested) or @shared.any(id => ruled_out.has(id)) { return none }
  Pair { ..self, ruled_out }
}

// A change's coverage is the cooks who are testing it plus the pairs that it brought. It's a repeat
// if the volunteer has already tested it, and then it can only be in both batches or in neither.
pub data Load { change_id: Int, coverage: Int, is_repeat: Bool = false }

// Returns none if every change is ruled out or a repeat. The pair gets neither of its codes from
// `used_codes`.
pub fn deal(loads: [Load], ruled_out: [Int], used_codes: [Code], edit rng: Rng) -> Pair? {
  claim (result is none) == every load in loads { load.is_repeat or ruled_out.has(load.change_id) }
  claim if result is some(pair) { pair.ruled_out == ruled_out and tests_neediest(pair, loads) }
  claim if result is some(pair) { shares_only(pair, loads) }
  claim if result is some(pair) {
    not used_codes.has(pair.usual_code) and not used_codes.has(pair.changed_code)
  }

  allowed = loads.filter(load => not ruled_out.has(load.change_id))
  testable = allowed.filter(load => not load.is_repeat)
  least = (try testable.min_by(load => load.coverage)).coverage
  neediest = testable.filter(load => load.coverage == least)
  tested = neediest[rng.below(neediest.size)].change_id

  var shared = List<Int>()
  for load in allowed {
    if load.change_id != tested and rng.below(2) == 0 { shared.push(load.change_id) }
  }

  usual_code = draw_code(used_codes, edit rng)
  changed_code = draw_code(used_codes + [usual_code], edit rng)
  Pair { ruled_out, tested, shared, usual_code, changed_code }
}

// Of the changes that the cook can make and hasn't tested, they test one with the least coverage.
pub spec fn tests_neediest(pair: Pair, loads: [Load]) -> Bool {
  any chosen in loads {
    chosen.change_id == pair.tested and not chosen.is_repeat and every other in loads {
      other.is_repeat or pair.ruled_out.has(other.change_id) or chosen.coverage <= other.coverage
    }
  }
}

pub spec fn shares_only(pair: Pair, loads: [Load]) -> Bool {
  every id in pair.shared {
    any load in loads { load.change_id == id }
  }
}

fn draw_code(used_codes: [Code], edit rng: Rng) -> Code {
  loop {
    code: Code = 100 + rng.below(900)
    if not used_codes.has(code) { return code }
  }
}

// Whatever pair is saved, neither of its recipes has the wording of a change that was ruled out.
pub proof fn ruled_out_wording_is_never_dealt(pair: Pair, code: Code, line: Line) {
  claim if line.change_id is some(id) and pair.ruled_out.has(id) {
    wording(line, pair.mix(code)) == line.usual
  }
}

pub proof fn batches_differ_in_one_change(pair: Pair, line: Line) {
  spec usual = wording(line, pair.mix(pair.usual_code))
  spec changed = wording(line, pair.mix(pair.changed_code))
  claim if line.change_id == pair.tested {
    usual == line.usual and changed == line.changed
  } else {
    usual == changed
  }
}
