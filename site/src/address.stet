// What an address asks for.
import ./lake_id { LakeId }
import ./lakes { LakeNumber }

// `nowhere` is for an address such as "/", which isn't meant to name a lake.
pub type Destination = lake(LakeId) | workshop | unreadable | nowhere

pub const of_workshop: Href = "?workshop"

// `word` is what the address gives for "lake".
pub fn destination(address: Str, word: Str?) -> Destination {
  if address.ends_with("?workshop") { return :workshop }
  text = word else return if is_mangled(address) { :unreadable } else { :nowhere }
  id: LakeId = if text.to_int() is some(number) {
    :numbered(LakeNumber.of(number) else return :unreadable)
  } else {
    :made(text)
  }

  if id.can_open() { :lake(id) } else { :unreadable }
}

// Whether it's a link that was cut short or changed within its "?lake=". Other queries, such as a
// site's tracking tags, are no reason for a notice.
fn is_mangled(address: Str) -> Bool {
  query = address.cut('?').1 else ""
  (not query.is_empty() and "lake".starts_with(query.first_chars(4)))
    or LakeId.made(address.cut_last('=').1 else "").is_intact()
}

pub fn of_lake(id: LakeId) -> Href {
  match id {
    :numbered(number) => "?lake={number}"
    :made(code) => "?lake={code}"
  }
}
