// The logbook as it was saved before there were made lakes.
part of logbook

data LogbookV1 {
  last_lake: LakeNumber = 1,
  attempts: Map<Int, Attempt> = Map(),
  marks: Map<Int, Mark> = Map(),
  has_lost_progress: Bool = false,
}

pub LogbookV1 is Json

// A number that's no lake's gets an id that isn't intact, and so is still found to be damage.
fn by_id<T: Copy + Owned>(entries: Map<Int, T>) -> Map<LakeId, T> {
  claim every number: LakeNumber {
    identical(result.get(:numbered(number)), entries.get(number))
  }

  var converted = Map<LakeId, T>()
  for number, entry in entries {
    id: LakeId = if LakeNumber.of(number) is some(known) { :numbered(known) } else { :made("") }
    converted[id] = entry
  }

  converted
}
