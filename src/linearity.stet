// Proves that a design which restores each unit round restores every round. None of this runs.
import ./design { Design, Rule, Term }
import ./field { multiply }
import ./network { Case }
import ./promises {
  always_decodes, carried, is_decoded, mixed, restores, restores_every_round, rows_for,
}

// The round in which this part's byte is 1, and the others are 0.
pub spec fn unit(size: Size, part: Int) -> [u8] {
  claim result.size == size
  claim every at in 0..size {
    result[at] == if at == part { 1 } else { 0 }
  }

  range_list(0, size).map(at => if at == part { u8(1) } else { 0 })
}

// The round's first bytes, and then zeros.
spec fn start_of(round: [u8], count: Int) -> [u8] {
  claim result.size == round.size
  claim every at in 0..round.size {
    result[at] == if at < count { round[at] } else { 0 }
  }

  range_list(0, round.size).map(at => if at < count { round[at] } else { 0 })
}

// Whether sum = x + factor * y, byte by byte.
spec fn is_sum(sum: [u8], x: [u8], factor: u8, y: [u8]) -> Bool {
  x.size == sum.size
    and y.size == sum.size
    and every at in 0..sum.size { sum[at] == x[at] ^ multiply(factor, y[at]) }
}

pub proof fn units_are_enough(design: Design, index: Int, case: Case) {
  require design.parts > 0
  require every part in 0..design.parts { restores(design, index, case, unit(design.parts, part)) }
  claim restores_every_round(design, index, case)

  prove every decoder in design.decoders {
    always_decodes(design, rows_for(decoder, index), case)
  } by {
    units_are_enough_for(design, rows_for(decoder, index), case)
  }
}

// The same, for one table.
pub proof fn units_are_enough_for(design: Design, rows: [List<Term>], case: Case) {
  require design.parts > 0
  require every part in 0..design.parts { is_decoded(design, rows, case, unit(design.parts, part)) }
  claim always_decodes(design, rows, case)

  prove every round: [u8] {
    if round.size == design.parts { is_decoded(design, rows, case, round) }
  } by {
    start_is_decoded(design, rows, case, round, round.size)
  }
}

// Each longer start is the one before it, plus a multiple of a unit. The empty one is a unit plus
// itself.
proof fn start_is_decoded(design: Design, rows: [List<Term>], case: Case, round: [u8], count: Int) {
  require design.parts > 0, round.size == design.parts, 0 <= count <= round.size
  require every part in 0..design.parts { is_decoded(design, rows, case, unit(design.parts, part)) }
  decreases count
  claim is_decoded(design, rows, case, start_of(round, count))

  if count == 0 {
    first = unit(design.parts, 0)
    sum_is_decoded(design, rows, case, start_of(round, 0), first, 1, first)
  } else {
    start_is_decoded(design, rows, case, round, count - 1)
    field.zero_and_one(round[count - 1])
    next = unit(design.parts, count - 1)
    shorter = start_of(round, count - 1)
    sum_is_decoded(design, rows, case, start_of(round, count), shorter, round[count - 1], next)
  }
}

proof fn sum_is_decoded(
  design: Design,
  rows: [List<Term>],
  case: Case,
  sum: [u8],
  x: [u8],
  factor: u8,
  y: [u8],
) {
  require is_sum(sum, x, factor, y),
    is_decoded(design, rows, case, x),
    is_decoded(design, rows, case, y)
  claim is_decoded(design, rows, case, sum)

  carrying_is_linear(design.rules, case, sum, x, factor, y)
  of_sum = carried(design.rules, case, sum)
  of_x = carried(design.rules, case, x)
  of_y = carried(design.rules, case, y)
  prove every part in 0..sum.size { mixed(rows[part], of_sum) == sum[part] } by {
    mixing_is_linear(rows[part], of_sum, of_x, factor, of_y)
  }
}

proof fn carrying_is_linear(rules: [Rule], case: Case, sum: [u8], x: [u8], factor: u8, y: [u8]) {
  require is_sum(sum, x, factor, y)
  claim is_sum(carried(rules, case, sum), carried(rules, case, x), factor, carried(rules, case, y))

  if rules.last() is some(rule) {
    earlier = rules[..rules.size - 1]
    carrying_is_linear(earlier, case, sum, x, factor, y)
    field.zero_and_one(factor)
    mixing_is_linear(
      rule.terms,
      carried(earlier, case, sum),
      carried(earlier, case, x),
      factor,
      carried(earlier, case, y),
    )
  }
}

proof fn mixing_is_linear(terms: [Term], sum: [u8], x: [u8], factor: u8, y: [u8]) {
  require is_sum(sum, x, factor, y)
  claim mixed(terms, sum) == mixed(terms, x) ^ multiply(factor, mixed(terms, y))

  field.zero_and_one(factor)
  if terms.last() is some(term) {
    earlier = terms[..terms.size - 1]
    mixing_is_linear(earlier, sum, x, factor, y)
    in_x = x.get(term.signal) else 0
    in_y = y.get(term.signal) else 0
    field.multiply_distributes(term.factor, in_x, multiply(factor, in_y))
    field.factors_swap(term.factor, factor, in_y)
    field.multiply_distributes(factor, mixed(earlier, y), multiply(term.factor, in_y))
    xor_regroups(
      mixed(earlier, x),
      multiply(factor, mixed(earlier, y)),
      multiply(term.factor, in_x),
      multiply(factor, multiply(term.factor, in_y)),
    )
  }
}

proof fn xor_regroups(a: u8, b: u8, c: u8, d: u8) {
  claim (a ^ b) ^ (c ^ d) == (a ^ c) ^ (b ^ d) by bits
}
