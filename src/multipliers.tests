import ./map_file
import ./routing { route_all }
import ./samples

fn solved(conditions: [List<u8>], count: Size) -> List<u8>? {
  var rng = random.new(0)
  solve(conditions, count, edit rng)
}

fn meets_all(factors: [u8], conditions: [List<u8>]) -> Bool {
  conditions.all(weights => {
    var sum: u8 = 0
    for index, weight in weights { sum ^= field.multiply(weight, factors[index]) }
    sum != 0
  })
}

test "the smallest factors are chosen" {
  expect solved([[1, 1, 0]], 3) == [0, 1, 0]
  expect solved([[1, 0], [0, 1]], 2) == [1, 1]
  expect solved([[1, 0], [0, 1], [1, 1]], 2) == [1, 2]
}

test "fewer than 256 conditions are met at the first try" (drawn: List<[u8; 3]>) {
  conditions = drawn.first_items(255).filter(row => row != [0, 0, 0]).map(row => copy row[..])
  expect solve_in_order(conditions, [0, 1, 2], [0, 0, 0]) is some(factors)
    and meets_all(factors, conditions)
}

test "two factors can meet 256 different conditions, but not all 257" {
  var conditions = List.filled_by(256, weight => copy [u8(weight), 1][..])
  conditions.push([1, 0])
  for left_out in [0, 77, 256] {
    rest = conditions[..left_out] + conditions[left_out + 1..]
    expect solved(rest, 2) is some(factors) and meets_all(factors, rest)
  }

  expect solved(conditions, 2) is none
}

test "later tries meet more conditions than the first can" {
  var rng = random.new(1)
  conditions = List.filled_by(2000, _ => rng.bytes(4))
  expect solve_in_order(conditions, [0, 1, 2, 3], [0, 0, 0, 0]) is none
  expect solved(conditions, 4) is some(factors) and meets_all(factors, conditions)
}

test "the butterfly needs nothing but exclusive or" {
  network = map_file.parse(samples.butterfly_text)
  solution = choose(network, network.cases, route_all(network, 2, max_retries: 0))
  expect solution.rules.all(rule => rule.terms.all(term => term.factor == 1))
  expect solution.rules.filter(rule => rule.terms.size > 1).map(rule => rule.link) == [6]
  expect solution.tables.map(tables => tables[0].rows.map(row => row.size)) == [[1, 2], [2, 1]]
}
