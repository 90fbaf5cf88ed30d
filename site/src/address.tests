import ./helpers { made, triangle }

// As the router does, this ends the query at a "#", and a value at an "&".
fn follow(address: Str) -> Destination {
  query = address.cut('#').0.cut('?').1 else ""
  pair = query.split('&').list().first_where(each => each.cut('=').0 == "lake")
  destination(address, pair.map(each => each.cut('=').1 else ""))
}

test "an address names a lake by its number or its code" {
  for id in [LakeId.numbered(1), LakeId.numbered(999), made("Ash")] {
    expect follow("/{of_lake(id)}") == :lake(id) and follow("/{of_lake(id)}&from=mail") == :lake(id)
  }

  expect follow("/{of_workshop}") == :workshop
  for plain in ["/", "/?", "/?from=mail", "/#top"] { expect follow(plain) == :nowhere }
  for word in ["0", "1000", "41x", "", "m"] { expect follow("/?lake={word}") == :unreadable }
}

test "an intact code that holds an unfair lake can't be read" {
  unfair = made("Stub", pattern: triangle(clouds: [(0, 290)]))
  expect unfair.is_intact() and follow("/{of_lake(unfair)}") == :unreadable
}

test "nor can an address that's cut short or changed anywhere in its query" {
  address = "/{of_lake(made("Ash"))}"
  for at in 2..address.size {
    expect at == 2 or follow(address[..at]) == :unreadable
    for letter in ["a", "Z", "7", "-", "=", "&", "#", "?", "%C3%A9"] {
      changed = address[..at] + letter + address[at + 1..]
      expect changed == address or follow(changed) == :unreadable
    }
  }
}
