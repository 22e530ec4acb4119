// Where the frames of a stream fall. Each is a set of pilots and then its feed rounds, and one more
// set of pilots closes the last, which may be short.
import ./network { PilotSpacing }
import ./pilots { Round }

// `size` is the stream's, in bytes.
pub data Frames { parts: Size, spacing: PilotSpacing, size: Size } where parts > 0, size > 0

pub fn Frames.count(self) -> Size { @feed_rounds().ceil_div(@parts * @spacing) }

// The first round of the pilots before this frame. After the last frame, that's the closing ones.
pub fn Frames.start(self, frame: Size) -> Round { 1 + frame * @parts + @feed_before(frame) }

pub fn Frames.last_round(self) -> Round { @start(@count()) + @parts - 1 }

// The frame that has this round. The closing pilots count as part of the last.
pub fn Frames.frame_of(self, round: Round) -> Size {
  min((round - 1) / (@parts * (@spacing + 1)), @count() - 1)
}

// How many of the stream's bytes are sent before this round.
pub fn Frames.bytes_before(self, round: Round) -> Size {
  frame = @frame_of(round)
  within_frame = max(round - @start(frame) - @parts, 0)
  feed = min(@feed_before(frame) + within_frame, @feed_before(frame + 1))
  min(feed * @parts, @size)
}

fn Frames.feed_rounds(self) -> Size { @size.ceil_div(@parts) }

fn Frames.feed_before(self, frame: Size) -> Size { min(frame * @parts * @spacing, @feed_rounds()) }
