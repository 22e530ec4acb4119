// Adds a case for each partial failure, which is some but not all of the links of a listed one.
//
// These need cases of their own because mixtures can cancel. A relay's sum may be of use when one
// of its inputs is dark, and be zero when both arrive.
import ./design { Design }
import ./network { Case, LinkId, Network }
import ./promises { are_same_links, carried, is_within, restores_every_round }

// A failure of this many links has 1,022 partial ones, and each further link doubles that.
pub const max_links = 10

// The listed cases keep their numbers, and the partial ones follow. A set of links that's already a
// case is skipped, which covers the choices of no links and of all of them.
pub fn add_to(listed: [Case]) -> List<Case> {
  claim covers_every_part(result, listed)

  var cases = Cases { list: listed, known: Set.of(listed.map(case => case.failed.sorted())) }
  for whole in listed { cases.add_parts_of(whole) }
  cases.list
}

// `known` has the links of each case, sorted.
type Cases { list: List<Case>, known: Set<List<LinkId>> }
  claim every links in @known { has_case_for(@list, links) }

fn Cases.add_parts_of(edit self, whole: Case) {
  claim every links: [LinkId] {
    if has_case_for(old @list, links) { has_case_for(@list, links) }
  }

  claim every down: Case {
    if is_within(down.failed, whole.failed) { has_case_for(@list, down.failed) }
  } by {
    same_case(@list, down_among(whole.failed, down), down.failed)
  }

  for failed in choices_of(whole.failed) { @add(failed) }
}

fn Cases.add(edit self, failed: [LinkId]) {
  claim every links: [LinkId] {
    if has_case_for(old @list, links) { has_case_for(@list, links) }
  }

  claim has_case_for(@list, failed)

  links = failed.sorted()
  prove are_same_links(failed, links)
  if @known.add(links) { @list.push(Case { failed }) }
}

// Every choice of these links, with the fewest first. Among choices of one size, those that have
// an earlier link come before those that don't.
fn choices_of(links: [LinkId]) -> List<List<LinkId>> {
  claim every down: Case { result.has(down_among(links, down)) }

  var choices: List<List<LinkId>> = [[]]
  for link in reverse links { choices = choices.map(later => [link] + later) + choices }
  choices.sorted_by(choice => choice.size)
}

// The rest of this file is for the proof that no part of a failure is missed. None of it runs.

spec fn down_among(links: [LinkId], down: Case) -> [LinkId] {
  links.filter(link => down.failed.has(link))
}

spec fn has_case_for(cases: [Case], links: [LinkId]) -> Bool {
  any case in cases { are_same_links(case.failed, links) }
}

pub spec fn covers_every_part(cases: [Case], listed: [Case]) -> Bool {
  every whole in listed {
    every down: Case {
      if is_within(down.failed, whole.failed) { has_case_for(cases, down.failed) }
    }
  }
}

pub proof fn cases_are_enough(network: Network, design: Design) {
  require covers_every_part(design.cases, network.cases),
    promises.restores_every_stream(network, design)
  claim promises.survives_partial_failures(network, design)

  prove every index, case in design.cases {
    every down: Case {
      if are_same_links(case.failed, down.failed) { restores_every_round(design, index, down) }
    }
  } by {
    same_links_restore(design, index, case, down)
  }
}

// The order in which a case lists its links makes no difference to what's carried.
pub proof fn same_links_restore(design: Design, index: Int, case: Case, down: Case) {
  require are_same_links(case.failed, down.failed), restores_every_round(design, index, case)
  claim restores_every_round(design, index, down)

  prove every round: [u8] {
    carried(design.rules, down, round) == carried(design.rules, case, round)
  }
}

proof fn same_case(cases: [Case], a: [LinkId], b: [LinkId]) {
  claim if has_case_for(cases, a) and are_same_links(a, b) { has_case_for(cases, b) }
}
