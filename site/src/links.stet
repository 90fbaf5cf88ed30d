// The code that stands for a made lake, in its address and in the logbook.
//
// It's a letter for the format, and then these bytes in base 64:
//   1 if the sketch shows junctions, and how many upwellings, clouds and bytes of name there are
//   five for each upwelling and four for each cloud, in sorted order
//   the name
//   a CRC-32 of the rest
// The counts give away any code that's cut short, and the CRC any that has one character changed.
// Links that have been sent rely on this never changing, so a new format needs a new letter.
import codec
import crc
import ./draft { Draft, Name, Pattern, name_from }
import ./geometry { Coordinate, Spot }
import ./upwellings { Upwelling }

const format_letter = "m"

// This makes every coordinate positive.
const bias = 1500

pub fn code_of(draft: Draft) -> Text {
  (pattern, name) = (draft.pattern.sorted(), draft.title())
  var bytes: List<u8> = [
    flag(pattern.shows_junctions),
    u8(pattern.upwellings.count()),
    u8(pattern.clouds.size),
    u8(name.size),
  ]

  for upwelling in pattern.upwellings.all {
    put_spot(edit bytes, upwelling.spot)
    bytes.push(flag(upwelling.is_anchored))
  }

  for cloud in pattern.clouds { put_spot(edit bytes, cloud) }
  bytes.extend(name)
  bytes.put_le32(crc.crc32(0, bytes))
  format_letter + codec.base64_url(bytes)
}

fn flag(is_set: Bool) -> u8 {
  if is_set { 1 } else { 0 }
}

fn put_spot(edit bytes: List<u8>, spot: Spot) {
  for coordinate in [spot.x, spot.y] { bytes.put_be16(u16(coordinate + bias)) }
}

// Writing the draft out again checks the CRC, and that no lake has a second code.
pub fn draft_in(code: Str) -> Draft? {
  claim if result is some(draft) { code_of(draft) == code }

  draft = try unpack(
    try codec.from_base64_exact(try code.strip_prefix(format_letter), codec.base64_url_safe)
  )
  if code_of(draft) == code { draft } else { none }
}

fn unpack(bytes: [u8]) -> Draft? {
  [style, upwelling_count, cloud_count, name_size, ..] = bytes else return none
  clouds_at = 4 + 5 * Int(upwelling_count)
  name_at = clouds_at + 4 * Int(cloud_count)
  if bytes.size != name_at + name_size + 4 { return none }
  var list = List<Upwelling>(), clouds = List<Spot>()
  for at in 4..clouds_at by 5 {
    list.push(Upwelling { spot: try spot_at(bytes, at), is_anchored: bytes[at + 4] == 1 })
  }

  for at in clouds_at..name_at by 4 { clouds.push(try spot_at(bytes, at)) }
  Draft {
    name: name_from(try bytes[name_at..name_at + name_size].utf8()),
    pattern: try Pattern.of(list, clouds, style == 1),
  }
}

fn spot_at(bytes: [u8], at: Int) -> Spot? {
  Spot {
    x: try Coordinate.of(Int(try bytes.be16(at)) - bias),
    y: try Coordinate.of(Int(try bytes.be16(at + 2)) - bias),
  }
}
