// The lakes that Played lakes lists, in its order.
part of logbook

// Those without a mark come first, and each group is in order of number.
pub fn Logbook.played_wild_lakes(self) -> List<LakeNumber> {
  claim every number: LakeNumber {
    result.has(number)
      == (number >= 13 and (@attempts.has(:numbered(number)) or @marks.has(:numbered(number))))
  }

  claim every i in 1..result.size {
    (a, b) = (result[i - 1], result[i])
    if (@mark(:numbered(a)) == :unmatched) == (@mark(:numbered(b)) == :unmatched) {
      a < b
    } else {
      @mark(:numbered(a)) == :unmatched
    }
  }

  var unmarked = List<LakeNumber>(), marked = List<LakeNumber>()
  for number in named_lakes.size + 1..=lakes.lake_count {
    // Each group has only its own kind of lake, in order of number.
    invariant every each in unmarked { each < number and @mark(:numbered(each)) == :unmatched }
    invariant every each in marked { each < number and @mark(:numbered(each)) != :unmatched }
    invariant every i in 1..unmarked.size { unmarked[i - 1] < unmarked[i] }
    invariant every i in 1..marked.size { marked[i - 1] < marked[i] }

    if @mark(:numbered(number)) != :unmatched {
      marked.push(number)
    } else if @has_played(:numbered(number)) {
      unmarked.push(number)
    }
  }

  unmarked + marked
}

// Those without a mark come first, and each group is in order of name.
pub fn Logbook.played_made_lakes(self) -> List<MadeLakeId> {
  claim every id: MadeLakeId {
    result.has(id) == ((@attempts.has(id) or @marks.has(id)) and not @removed.has(id))
  }

  claim every i in 1..result.size {
    (a, b) = (result[i - 1], result[i])
    if (@mark(a) == :unmatched) == (@mark(b) == :unmatched) {
      alphabetical(a.story().name) <= alphabetical(b.story().name)
    } else {
      @mark(a) == :unmatched
    }
  }

  codes = @listed_codes()
  ids: List<MadeLakeId> = codes.map(code => LakeId.made(code))
  prove every id: MadeLakeId { ids.has(id) == @is_listed(id) } by {
    if id is :made(code) { prove ids.has(id) == codes.has(code) }
  }

  ids
}

// Ids can't be compared, so lakes of one name are put in order by their codes.
fn Logbook.listed_codes(self) -> List<Text> {
  claim every code: Text { result.has(code) == @is_listed(:made(code)) }
  claim every i in 1..result.size { @sort_key(result[i - 1]) <= @sort_key(result[i]) }

  codes = @made_codes().filter(code => not @is_removed(:made(code)))
  codes.map(code => @sort_key(code)).sorted().map(key => key.2)
}

fn Logbook.sort_key(self, code: Text) -> (Bool, Text, Text) {
  id = LakeId.made(code)
  (@mark(id) != :unmatched, alphabetical(id.story().name), code)
}

fn Logbook.made_codes(self) -> List<Text> {
  claim every code: Text { result.has(code) == @has_played(:made(code)) }

  ids = @attempts.keys() + @marks.keys().filter(id => not @attempts.has(id))
  ids.filter_map(id => if id is :made(code) { some(code) } else { none })
}

// A name without its case or accents, so that "Åsa" comes between "Amber" and "ash".
fn alphabetical(name: Str) -> Text {
  var letters = ""
  for letter in unicode.nfd(unicode.name_key(name)).chars {
    if letter is not '\u{300}'..='\u{36f}' { letters.push_char(letter) }
  }

  letters
}
