import ./fairness { judge }
import ./helpers { Offset, anchor, crowd, fullest, loose, pattern_of, triangle }

fn ash() -> Draft { Draft { name: "Ash", pattern: triangle() } }

test "a code gives back the name, the upwellings and the sketch" (
  typed: Text,
  places: [(Offset, Offset)],
  anchors: u16,
  clouds: [(Offset, Offset)],
  shows_junctions: Bool,
) {
  list = crowd([(0, 430)] + places).all
  var pattern = pattern_of(list[..min(list.size, 12)])
  for i in 0..pattern.upwellings.count() {
    pattern = pattern.with_anchor(i, (anchors >> i) & 1 == 1)
  }

  for (x, y) in clouds {
    more = pattern.with_cloud() else break
    pattern = more.with_move(:cloud(pattern.clouds.size), Spot { x, y }.point())
  }

  sent = Draft { name: name_from(typed), pattern: pattern.with_junctions(shows_junctions) }
  opened = draft_in(code_of(sent)) else panic("the code can't be read")
  expect opened.title() == sent.title() and opened.pattern.shows_junctions == shows_junctions
  expect Set.of(opened.pattern.upwellings.all) == Set.of(sent.pattern.upwellings.all)
  expect opened.pattern.clouds.map(it => (it.x, it.y))
    == sent.pattern.clouds.map(it => (it.x, it.y)).sorted()
}

test "the longest code leaves 125 of an address's 400 characters for the site's name" {
  draft = Draft { name: "🌋".repeat(30), pattern: fullest() }
  expect "/?lake={code_of(draft)}".size == 275
}

test "the order in which the pieces were added makes no difference" {
  list = fullest().upwellings.all.reversed()
  backward = pattern_of(list, clouds: [(170, 190), (120, -120), (-30, -270)])
  expect code_of(Draft { name: "", pattern: backward })
    == code_of(Draft { name: "Unnamed Lake", pattern: fullest() })
}

test "a code can't be read if it's cut short, or if any character is changed, added or lost" {
  set_time_limit(120s)
  letters = "ABCDEFGHIJKLMNOPQRSTUVWXYZabcdefghijklmnopqrstuvwxyz0123456789-_+/= é"

  // The last character of base 64 has spare bits unless the bytes come in threes.
  for name in ["A", "As", "Ash"] {
    code = code_of(Draft { name, pattern: triangle(clouds: [(0, 250)]) })
    for at in 0..code.size {
      expect draft_in(code[..at]) is none and draft_in(code[..at] + code[at + 1..]) is none
      for letter in letters.chars {
        changed = "{code[..at]}{letter}{code[at + 1..]}"
        expect changed == code or draft_in(changed) is none
        expect draft_in("{code[..at + 1]}{letter}{code[at + 1..]}") is none
      }
    }
  }
}

test "a forged code with a good CRC is refused, or else is some lake's one code" (
  at: u8,
  byte: u8,
) {
  var bytes = codec.from_base64(code_of(ash())[1..]) else panic("it's base 64")
  bytes.truncate(bytes.size - 4)
  bytes[Int(at) % bytes.size] = byte
  bytes.put_le32(crc.crc32(0, bytes))
  code = "m{codec.base64_url(bytes)}"
  if draft_in(code) is some(draft) { expect code_of(draft) == code }
}

// If this fails, links that were sent have changed. Take back the change, and don't paste in the
// new answers.
test "a published code leads to the same lake and start" {
  for (draft, code, start) in [
    (ash(), "mAAMAAwUoBkAABdwFFAEGkAZAAEFzaBoJnFg", "0,-200 -224,130 -119,235"),
    (
      Draft { name: "火", pattern: fullest() },
      "mAAwDAwRWBdIABM4ExAAEzgbCAAUABdIABW4EagAFtAVGAAW0BiIABfoGwgAGNgTEAAaaBgQABxwGkAAHRAWMAAW-BM4GVAVkBoYGmueBq-J_b9Y",
      "-148,-306 122,105 -47,-137 45,128 -19,-41 88,-9 -13,-231 33,-110 -321,-62 -38,196 171,-242 -177,-230",
    ),
  ] {
    expect code_of(draft) == code
    :fair(lake) = judge(draft_in(code)?.pattern else panic("it's unread")) else panic("it's unfair")
    expect lake.start.spots().map(spot => "{spot.x},{spot.y}").join(" ") == start
  }
}
