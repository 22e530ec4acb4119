// Pushes sample data through a design in each case, and compares what each receiver decodes.
//
// The rules treat every round alike, so this sends a block of rounds at a time: each part of the
// stream takes the sample's next block, and each lane carries a block.
import parallel
import ./design { Design, Term }
import ./field
import ./network { Case }
import ./pilots { Cut }

const block_size = 1024

type Block = [u8; block_size]

// How one case went. A lane is dark if its link has failed. `wrong_receivers` holds positions in
// the network's list of receivers.
pub data Outcome { dark_lanes: Size, wrong_receivers: List<Size> }

// Without pilots, each receiver is told its case.
pub fn run(design: Design, sample: [u8], has_pilots: Bool = false) -> List<Outcome> {
  parallel.filled_by(design.cases.size, index => run_case(design, index, sample, has_pilots))
}

fn run_case(design: Design, index: Size, sample: [u8], has_pilots: Bool) -> Outcome {
  case = design.cases[index]
  tables: List<Size?> = if has_pilots {
    // The case lasts throughout, so every frame has the same pilots on both sides.
    arrived = pilots.send(design, Cut { case, at: 1 }, 1)
    design.decoders.map(decoder => pilots.choose(decoder, arrived, arrived))
  } else {
    design.decoders.map(decoder => some(decoder.table_for_case[index]))
  }

  var wrong_receivers = push(design, case, tables, sample)
  for receiver, table in tables {
    if table is none { wrong_receivers.add(receiver) }
  }

  Outcome {
    dark_lanes: design.rules.count(rule => case.failed.has(rule.link)),
    wrong_receivers: wrong_receivers.keys().sorted(),
  }
}

// Returns the receivers that get wrong bytes from these tables. One that has none decodes nothing.
pub fn push(design: Design, case: Case, tables: [Size?], sample: [u8]) -> Set<Size> {
  parts = design.parts
  is_dark = design.rules.map(rule => case.failed.has(rule.link))
  var blocks = List.filled(parts + design.rules.size, [u8(0); block_size])
  var wrong_receivers = Set<Size>()
  for chunk in sample.chunks(parts * block_size) {
    load(chunk, edit blocks[..parts])
    for lane, rule in design.rules {
      // A dark lane's block is never written, so it stays zero.
      if not is_dark[lane] {
        mix(rule.terms, blocks[..parts + lane], edit blocks[parts + lane])
      }
    }

    for receiver, decoder in design.decoders {
      table = tables[receiver] else continue
      for part, row in decoder.tables[table].rows {
        if not adds_up_to(row, blocks, blocks[part]) { wrong_receivers.add(receiver) }
      }
    }
  }

  wrong_receivers
}

// The end of the sample is padded with zeros.
fn load(chunk: [u8], edit blocks: [Block]) {
  for part in 0..blocks.size {
    bytes = chunk[min(part * block_size, chunk.size)..].first_items(block_size)
    blocks[part][..bytes.size].copy_from(bytes)
    blocks[part][bytes.size..].fill(0)
  }
}

// A strip is as much of a block as stays in vector registers while all the terms are added to it.
const row_size = 32
const strip_rows = 8
const strip_size = strip_rows * row_size

type Strip = [[u8; row_size]; strip_rows]

simd fn mix(terms: [Term], blocks: [Block], edit out: Block) {
  for start in 0..block_size by strip_size {
    sum = mix_strip(terms, blocks, start)
    for row in 0..strip_rows {
      for k in 0..row_size { out[start + row * row_size + k] = sum[row][k] }
    }
  }
}

// Whether `mix` would give the expected block.
simd fn adds_up_to(terms: [Term], blocks: [Block], expected: Block) -> Bool {
  var differences = [u8(0); row_size]
  for start in 0..block_size by strip_size {
    sum = mix_strip(terms, blocks, start)
    for row in 0..strip_rows {
      for k in 0..row_size {
        differences[k] |= sum[row][k] ^ expected[start + row * row_size + k]
      }
    }
  }

  differences == [0; row_size]
}

inline fn mix_strip(terms: [Term], blocks: [Block], start: Size) -> Strip {
  require start + strip_size <= block_size

  var sum = [[u8(0); row_size]; strip_rows]
  for term in terms {
    bytes = blocks[term.signal][start..start + strip_size]
    if term.factor == 1 {
      for row in 0..strip_rows {
        for k in 0..row_size { sum[row][k] ^= bytes[row * row_size + k] }
      }
    } else {
      field.HalfProducts { low, high } = field.half_products[term.factor]
      for row in 0..strip_rows {
        for k in 0..row_size {
          byte = bytes[row * row_size + k]
          sum[row][k] ^= low[byte & 15] ^ high[byte >> 4]
        }
      }
    }
  }

  sum
}
