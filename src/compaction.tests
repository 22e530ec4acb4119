import ./network { no_failure }
import ./samples { terms }

test "a lane that no receiver depends on is dropped" {
  rules: List<Rule> = [
    Rule { link: 0, terms: terms([(1, 3)]) },
    Rule { link: 1, terms: terms([(1, 0)]) },
    Rule { link: 2, terms: terms([(7, 0)]) },
  ]

  solution = Solution { rules, tables: [[Table { rows: [terms([(9, 1)])] }]] }
  expect compact(1, [no_failure], [1, 2, 0], solution) == Design {
    parts: 1,
    cases: [no_failure],
    rules: [Rule { link: 2, terms: terms([(7, 0)]) }, Rule { link: 0, terms: terms([(1, 1)]) }],
    decoders: [Decoder { tables: [Table { rows: [terms([(9, 2)])] }], table_for_case: [0] }],
  }
}
