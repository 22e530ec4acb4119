// Turns the multipliers that were chosen into a design, with no unused lane or repeated table.
import ./design { Decoder, Design, Rule, Signal, Table, Term }
import ./multipliers { Solution }
import ./network { Case }
import ./wiring { LaneId }

// Keeps the lanes that some receiver depends on, and numbers them in the given order.
pub fn compact(parts: Size, cases: [Case], order: [LaneId], solution: Solution) -> Design {
  is_needed = needed_signals(parts, order, solution)
  var numbers = Map.of_pairs(List.filled_by(parts, part => (Signal(part), Signal(part))))
  var rules = List<Rule>()
  for lane in order {
    if not is_needed[parts + lane] { continue }
    rule = solution.rules[lane]
    numbers[parts + lane] = parts + rules.size
    rules.push(Rule { link: rule.link, terms: renumber(rule.terms, numbers) })
  }

  decoders = solution.tables.map(tables => {
    decoder_of(tables.map(table => Table { rows: table.rows.map(row => renumber(row, numbers)) }))
  })

  Design { parts, cases, rules, decoders }
}

// A lane isn't needed if every multiplier that it was given further on is zero.
fn needed_signals(parts: Size, order: [LaneId], solution: Solution) -> List<Bool> {
  var is_needed = List.filled(parts + solution.rules.size, false)
  for tables in solution.tables {
    for table in tables {
      for row in table.rows {
        for term in row { is_needed[term.signal] = true }
      }
    }
  }

  for lane in reverse order {
    if not is_needed[parts + lane] { continue }
    for term in solution.rules[lane].terms { is_needed[term.signal] = true }
  }

  is_needed
}

fn renumber(terms: [Term], numbers: Map<Signal, Signal>) -> List<Term> {
  terms
    .map(term => Term { ..term, signal: numbers.get(term.signal) else panic("it's needed") })
    .sorted_by(term => term.signal)
}

// Cases whose tables are the same share one.
fn decoder_of(tables: [Table]) -> Decoder {
  var numbers = Map<Table, Size>(), table_for_case = List<Size>()
  for table in tables {
    next = numbers.size
    table_for_case.push(numbers.get_or_insert(table, next))
  }

  Decoder { tables: numbers.keys(), table_for_case }
}
