// A design: what each relay sends, and how each receiver gets the stream back.
//
// The stream is split into equal parts, and each link into lanes that are the size of one part. In
// a round, the source takes a byte of each part, and each lane carries one byte.
import ./network { Case, LinkId }

// A byte of a round. The stream's parts are numbered first, and then the lanes.
pub type Signal = Size

pub data Term { factor: u8, signal: Signal }

// A lane of the link carries the sum of these terms. If the link has failed, it delivers zeros.
pub data Rule { link: LinkId, terms: List<Term> }

// Each row adds up to one part of the stream.
pub data Table { rows: List<List<Term>> }

pub data Decoder { tables: List<Table>, table_for_case: List<Size> }

pub data Design {
  parts: Size,
  cases: List<Case>,        // The network's own cases, and then any partial failures.
  rules: List<Rule>,        // One for each lane. No case has rules of its own.
  decoders: List<Decoder>,  // One for each receiver.
}

pub fn Decoder.table(self, case: Size) -> read Table { @tables[@table_for_case[case]] }

// How many lanes the design puts on a link.
pub fn Design.lanes_used_on(self, link: LinkId) -> Int { @rules.count(rule => rule.link == link) }

// The most lanes that a round passes through, one after another. A lane has one hop more than the
// most among the signals in its rule, and the stream's own parts have none.
pub fn Design.hops(self) -> Int {
  // Some chain of lanes is that long, and none is longer.
  claim result == 0 or any signal in 0..@parts + @rules.size { ends_chain(self, signal, result) }
  claim every signal: Int { not ends_chain(self, signal, result + 1) }

  var hops = List.filled(@parts, 0)
  for lane, rule in @rules {
    invariant hops.size == @parts + lane
    invariant every signal in 0..hops.size {
      every length: Int { ends_chain(self, signal, length) == (length <= hops[signal]) }
    }

    hops.push(1 + (rule.terms.map(term => hops[term.signal]).max() else 0))
  }

  hops.max() else 0
}

// Whether this signal ends a chain of that many lanes, each of which is in the rule of the next.
spec fn ends_chain(design: Design, signal: Int, lanes: Int) -> Bool {
  decreases lanes

  if lanes <= 0 { return true }
  rule = design.rules.get(signal - design.parts) else return false
  lanes == 1 or any term in rule.terms { ends_chain(design, term.signal, lanes - 1) }
}
