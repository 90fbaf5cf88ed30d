import ./helpers { loose, loose_at }
import ./upwellings { Upwelling }

test "a lake keeps its best mark" {
  var book = Logbook {}
  upwellings = lakes.lake(1).start
  book.write(1, Attempt { upwellings }, false)
  expect book.mark(1) == :unmatched
  book.write(1, Attempt { upwellings, was_helped: true }, true)
  expect book.mark(1) == :helped
  book.write(1, Attempt { upwellings }, true)
  book.write(1, Attempt { upwellings, was_helped: true }, true)
  expect book.mark(1) == :unaided
}

// Whether lake 1 is resumed with these upwellings, once they've been saved.
fn is_resumed(list: [Upwelling]) -> Bool {
  upwellings = Upwellings.of(list) else panic("these upwellings don't fit")
  var book = Logbook {}
  book.write(1, Attempt { upwellings }, false)
  book.resume(1, lakes.lake(1)).upwellings == upwellings
}

test "an attempt is only resumed if it fits the lake" {
  anchor = lakes.lake(1).start.all[0]
  expect is_resumed([anchor, loose(-300, 0)])
  expect not is_resumed([anchor, loose(-300, 0), loose(-200, 0)])
  expect not is_resumed([loose(300, 0), loose(-300, 0)])
  expect not is_resumed([anchor, Upwelling { ..loose(-300, 0), is_anchored: true }])
}
