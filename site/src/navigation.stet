// Where the player is, and going from there to a lake or to the workshop.
import router
import ./address { Destination }
import ./game
import ./lake_id { LakeId }
import ./lakes { LakeNumber }
import ./progress
import ./scrolling
import ./workshop

// The workshop covers a lake, which stays as it was left.
pub type Place = lake(LakeId) | workshop(covered: LakeId)

pub fn Place.lake_id(self) -> LakeId {
  match self {
    :lake(id) | :workshop(id) => id
  }
}

// A bad link's notice lasts until the player moves or goes elsewhere.
data Stay { place: Place, has_unread_link: Bool = false }

var stay = match destination_in_address() {
  :lake(id) => Stay { place: :lake(id) }
  :workshop => Stay { place: :workshop(progress.last_played()) }
  :nowhere => Stay { place: :lake(progress.last_played()) }
  :unreadable => Stay { place: :lake(progress.last_played()), has_unread_link: true }
}

pub live place = @stay.place
pub live is_in_workshop = @place is :workshop(_)
pub live has_unread_link = @stay.has_unread_link

pub fn forget_unread_link() { @stay.has_unread_link = false }

fn destination_in_address() -> Destination { address.destination(router.url, router.query("lake")) }

// However the player got here, the address can be shared.
tested claim destination_in_address()
  == if @place is :lake(id) { Destination.lake(id) } else { :workshop }

task keep_address_true {
  restart on @place

  router.replace(if @place is :lake(id) { address.of_lake(id) } else { address.of_workshop })
}

// The lake that's showing, or that the workshop can go back to.
pub fn lake_at_hand() -> LakeId? {
  match @place {
    :lake(id) => id
    :workshop(covered) => if progress.book.is_removed(covered) { none } else { covered }
  }
}

pub fn open_workshop() {
  game.cancel_drag()
  @stay = Stay { place: :workshop(@place.lake_id()) }
  Window.focus("heading")
  scrolling.settle()
}

pub fn open(next: LakeId) {
  if @place == :lake(next) { return }
  workshop.cancel_drag()
  scrolling.settle()
  if next == lake_at_hand() {
    @stay = Stay { place: :lake(next) }
  } else if next.can_open() {
    switch_to(next)
  } else {
    @stay = Stay { place: :lake(@place.lake_id()), has_unread_link: true }
  }
}

// The last lake leads back to the first.
pub fn open_after(number: LakeNumber) { open(:numbered(LakeNumber.of(number + 1) else 1)) }

fn switch_to(next: LakeId) {
  game.put_lake_away()
  progress.change(it => it.visit(next))
  @stay = Stay { place: :lake(next) }
  game.take_up_lake()
}
