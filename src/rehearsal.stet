// Pushes the sample through a design while some links are cut, with no receiver told.
import ./design { Design }
import ./drill
import ./frames { Frames }
import ./network { no_failure }
import ./pilots { Cut }

// How many frames a receiver kept, and the table that it used for the last, unless it dropped it.
pub data Reception { kept: Size, last_table: Size? }

// Returns a reception for each receiver.
//
// The cut changes the pilots only once. So just its own frame, and the one before, have to be taken
// alone. All those that are earlier are received alike, and so are all those that are later.
pub fn run(design: Design, frames: Frames, cut: Cut, sample: [u8]) -> List<Reception> {
  require frames.parts == design.parts, frames.size == sample.size
  claim result.size == design.decoders.size

  // A cut that's one of the cases costs no receiver more than two frames.
  claim if pilots.is_survived(design, cut) {
    every reception in result { frames.count() - reception.kept <= 2 }
  }

  hit = frames.frame_of(cut.at)
  var receptions = List.filled(design.decoders.size, Reception { kept: 0, last_table: none })
  var first = 0
  ends = [hit - 1, hit, hit + 1, frames.count()]
  for done, end in ends {
    invariant first == if done == 0 { 0 } else { max(ends[done - 1], 0) }
    invariant if pilots.is_survived(design, cut) {
      every reception in receptions { first - reception.kept <= (first - (hit - 1)).clamp(0, 2) }
    }

    if end <= first { continue }
    tables = receive(design, frames, cut, first, end, sample)
    receptions = List.filled_by(tables.size, receiver => {
      gained = if tables[receiver] is none { 0 } else { end - first }
      Reception { kept: receptions[receiver].kept + gained, last_table: tables[receiver] }
    })

    first = end
  }

  receptions
}

// Sends the frames from `first` up to `end`, and returns the table that each receiver used for
// them.
fn receive(
  design: Design,
  frames: Frames,
  cut: Cut,
  first: Size,
  end: Size,
  sample: [u8],
) -> List<Size?> {
  require frames.parts == design.parts, first < end <= frames.count()
  claim result.size == design.decoders.size
  claim if pilots.is_survived(design, cut) and not (first <= frames.frame_of(cut.at) <= end) {
    every table in result { table is not none }
  }

  tables = pilots.tables_between(design, cut, frames.start(first), frames.start(end))
  (from, to) = (frames.bytes_before(frames.start(first)), frames.bytes_before(frames.start(end)))
  cut_from = frames.bytes_before(cut.at).clamp(from, to)
  wrong_before = drill.push(design, no_failure, tables, sample[from..cut_from])
  wrong_after = drill.push(design, cut.case, tables, sample[cut_from..to])
  if not wrong_before.is_empty() or not wrong_after.is_empty() {
    panic("a table that gave back the pilots didn't restore the sample")
  }

  tables
}
