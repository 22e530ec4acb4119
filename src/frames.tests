test "the frames fall where they do when the rounds are counted out" {
  frames = Frames { parts: each(1..4), spacing: each(1, 2, 5), size: each(1..40) }
  var round = 1, sent = 0, count = 0
  loop {
    expect frames.start(count) == round
    for _ in 0..frames.parts {
      expect frames.bytes_before(round) == sent
      expect frames.frame_of(round) == if sent < frames.size { count } else { count - 1 }
      round += 1
    }

    if sent == frames.size { break }
    for _ in 0..frames.parts * frames.spacing {
      if sent == frames.size { break }
      expect frames.bytes_before(round) == sent and frames.frame_of(round) == count
      sent = min(sent + frames.parts, frames.size)
      round += 1
    }

    count += 1
  }

  expect frames.count() == count and frames.last_round() == round - 1
}
