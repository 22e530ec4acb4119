// Adds a case for each partial failure, which is some but not all of the links of a listed one.
//
// These need cases of their own because mixtures can cancel. A relay's sum may be of use when one
// of its inputs is dark, and be zero when both arrive.
import ./network { Case, LinkId }

// A failure of this many links has 1,022 partial ones, and each further link doubles that.
pub const max_links = 10

// The listed cases keep their numbers, and the partial ones follow. A set of links that's already a
// case is skipped, which covers the choices of no links and of all of them.
pub fn add_to(listed: [Case]) -> List<Case> {
  var cases = copy listed, known = Set.of(listed.map(case => case.failed.sorted()))
  for whole in listed {
    for failed in choices_of(whole.failed) {
      if known.add(failed.sorted()) { cases.push(Case { failed }) }
    }
  }

  cases
}

// Every choice of these links, with the fewest first. Among choices of one size, those that have
// an earlier link come before those that don't.
fn choices_of(links: [LinkId]) -> List<List<LinkId>> {
  var choices: List<List<LinkId>> = [[]]
  for link in reverse links { choices = choices.map(later => [link] + later) + choices }
  choices.sorted_by(choice => choice.size)
}
