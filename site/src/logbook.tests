import ./helpers { loose, loose_at }
import ./upwellings { Upwelling }

test "a lake keeps its best mark" {
  var book = Logbook()
  lake = lakes.lake(1)
  for (upwellings, was_helped, mark) in [
    (lake.start, false, Mark.unmatched),
    (lake.yesterday, true, Mark.helped),
    (lake.start, false, Mark.helped),
    (lake.yesterday, false, Mark.unaided),
    (lake.yesterday, true, Mark.unaided),
  ] {
    book.write(1, lake, Attempt { upwellings, was_helped })
    expect book.mark(1) == mark
  }
}

// Whether lake 1 is resumed with these upwellings, once they've been saved.
fn is_resumed(list: [Upwelling]) -> Bool {
  upwellings = Upwellings.of(list) else panic("these upwellings don't fit")
  var book = Logbook()
  book.write(1, lakes.lake(1), Attempt { upwellings })
  book.resume(1, lakes.lake(1)).upwellings == upwellings
}

test "an attempt is only resumed if it fits the lake" {
  anchor = lakes.lake(1).start.all[0]
  expect is_resumed([anchor, loose(-300, 0)])
  expect not is_resumed([anchor, loose(-300, 0), loose(-200, 0)])
  expect not is_resumed([loose(300, 0), loose(-300, 0)])
  expect not is_resumed([anchor, Upwelling { ..loose(-300, 0), is_anchored: true }])
}
