// The logbook as it was saved before there were made lakes.
part of logbook

data LogbookV1 {
  last_lake: LakeNumber = 1,
  attempts: Map<Int, Attempt> = Map(),
  marks: Map<Int, Mark> = Map(),
  has_lost_progress: Bool = false,
}

pub LogbookV1 is Json

// Whether the text is of the first version, and has an entry whose number is no lake's.
fn has_stray_number(text: Str) -> Bool {
  first = json.decode_strict<LogbookV1>(text) catch _ { return false }
  (first.attempts.keys() + first.marks.keys()).any(number => LakeNumber.of(number) is none)
}

// This leaves out an entry with a stray number, so `Logbook.if_sound` has to look for those.
fn by_id<T: Copy + Owned>(entries: Map<Int, T>) -> Map<LakeId, T> {
  claim every number: LakeNumber {
    identical(result.get(:numbered(number)), entries.get(number))
  }

  var converted = Map<LakeId, T>()
  for number, entry in entries {
    if LakeNumber.of(number) is some(known) { converted[:numbered(known)] = entry }
  }

  converted
}
