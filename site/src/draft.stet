// A lake that a player is making, and the changes that can be made to it.
import json { Json }
import unicode
import ./crust { Crust }
import ./geometry { Disc, Point, Spot, lake_radius }
import ./sketch { Sketch, Style, cloud_radius }
import ./sliding { slide }
import ./upwellings { Upwelling, Upwellings }

pub const fewest_upwellings = 2
pub const most_upwellings = 12
pub const most_clouds = 3
pub const longest_name = 30

pub type Name = Text where it.char_count() <= longest_name

pub data Draft { name: Name, pattern: Pattern }
pub Draft is Json

// Where the upwellings belong, and how their cracks are sketched.
pub type Pattern {
  pub readonly upwellings: Upwellings,
  pub readonly clouds: List<Spot>,
  pub readonly shows_junctions: Bool,
}
  claim 2 <= @upwellings.all.size <= 12
  claim @clouds.size <= 3 and (@clouds.is_empty() or not @shows_junctions)
  claim every cloud in @clouds { cloud.x * cloud.x + cloud.y * cloud.y <= 460 * 460 }

pub Pattern is Json

// Something on the lake that can be chosen, by its place in its list.
pub type Piece = upwelling(Int) | cloud(Int)

pub fn Draft.new() -> Draft {
  upwellings = Upwellings.of([
    Upwelling { spot: Spot { x: 0, y: -200 }, is_anchored: true },
    Upwelling { spot: Spot { x: -180, y: 100 } },
    Upwelling { spot: Spot { x: 180, y: 100 } },
  ]) else panic("these three have room")

  Draft { name: "", pattern: Pattern { upwellings, clouds: [], shows_junctions: false } }
}

pub fn Draft.title(self) -> Name {
  if unicode.trim(@name).is_empty() { "Unnamed Lake" } else { @name }
}

// As much of what was typed as a name can hold.
pub fn name_from(typed: Str) -> Name {
  var name = ""
  for letter in typed.chars {
    is_control = letter is '\u{0}'..='\u{1f}' | '\u{7f}'..='\u{9f}'
    if not is_control and name.char_count() < longest_name { name.push_char(letter) }
  }

  name
}

// Returns none if that would break one of the limits.
pub fn Pattern.of(list: [Upwelling], clouds: [Spot], shows_junctions: Bool) -> Pattern? {
  upwellings = try Upwellings.of(list)
  is_in_limits = fewest_upwellings <= list.size <= most_upwellings
    and clouds.size <= (if shows_junctions { 0 } else { most_clouds })
    and clouds.all(cloud => is_on_lake(cloud))
  if is_in_limits { Pattern { upwellings, clouds, shows_junctions } } else { none }
}

fn is_on_lake(spot: Spot) -> Bool {
  spot.x * spot.x + spot.y * spot.y <= lake_radius * lake_radius
}

// The same pattern, with no trace of the order in which its pieces were added.
pub fn Pattern.sorted(self) -> Pattern {
  claim is_permutation(result.upwellings.all, @upwellings.all)
  claim is_permutation(result.clouds, @clouds) and result.shows_junctions == @shows_junctions

  list = @upwellings.all.sorted_by(each => (each.spot.x, each.spot.y))
  clouds = @clouds.sorted_by(cloud => (cloud.x, cloud.y))
  Pattern.of(list, clouds, @shows_junctions) else panic("the limits don't depend on the order")
}

pub fn Pattern.style(self) -> Style {
  if @shows_junctions {
    :junctions
  } else if @clouds.is_empty() {
    :cracks
  } else {
    :steam(@clouds.size)
  }
}

pub fn Pattern.sketch(self) -> Sketch {
  crust = Crust.over(@upwellings)
  if @shows_junctions { return Sketch.of_junctions(crust) }
  Sketch.of_cracks(crust, @clouds.map(cloud => Disc {
    center: cloud.point(),
    radius: cloud_radius,
  }))
}

pub fn Pattern.pieces(self) -> List<Piece> {
  List.filled_by(@upwellings.count(), i => Piece.upwelling(i))
    + List.filled_by(@clouds.size, i => Piece.cloud(i))
}

pub fn Pattern.spot_of(self, piece: Piece) -> Spot {
  match piece {
    :upwelling(i) => @upwellings.all[i].spot
    :cloud(i) => @clouds[i]
  }
}

// Each of the changes below gives a new pattern. One that's optional is none at a limit.

pub fn Pattern.with_upwelling(self) -> Pattern? {
  added = Upwelling { spot: roomiest_spot(@upwellings.spots()) }
  Pattern.of(@upwellings.all + [added], @clouds, @shows_junctions)
}

pub fn Pattern.with_cloud(self) -> Pattern? {
  added = roomiest_spot(@upwellings.spots() + @clouds)
  Pattern.of(@upwellings.all, @clouds + [added], @shows_junctions)
}

// A grid of 81 spots. No upwelling can crowd more than two of them, so there's always room.
const landing_spots = List
  .filled_by(121, i => Spot { x: i % 11 * 70 - 350, y: i / 11 * 70 - 350 })
  .filter(spot => spot.x * spot.x + spot.y * spot.y <= 350 * 350)

fn roomiest_spot(taken: [Spot]) -> Spot {
  landing_spots.max_by(spot => taken.map(other => other.squared_distance(spot)).min() else 0)
    else panic("the grid has spots")
}

pub fn Pattern.without(self, piece: Piece) -> Pattern? {
  var list = copy @upwellings.all, clouds = copy @clouds
  match piece {
    :upwelling(i) => _ = list.remove(i)
    :cloud(i) => _ = clouds.remove(i)
  }

  Pattern.of(list, clouds, @shows_junctions)
}

pub fn Pattern.with_anchor(self, index: Int, is_anchored: Bool) -> Pattern {
  var list = copy @upwellings.all
  list[index].is_anchored = is_anchored
  Pattern.of(list, @clouds, @shows_junctions) else panic("nothing has moved")
}

pub fn Pattern.with_junctions(self, shows_junctions: Bool) -> Pattern {
  Pattern {
    upwellings: @upwellings,
    clouds: if shows_junctions { [] } else { @clouds },
    shows_junctions,
  }
}

// Moves a piece as near to `goal` as it may go. Here an anchored upwelling moves too.
pub fn Pattern.with_move(self, piece: Piece, goal: Point) -> Pattern {
  match piece {
    :upwelling(i) => {
      var freed = @with_anchor(i, false)
      slide(edit freed.upwellings, i, goal)
      freed.with_anchor(i, @upwellings.all[i].is_anchored)
    }
    :cloud(i) => {
      var clouds = copy @clouds
      clouds[i] = spot_on_lake(goal)
      Pattern.of(@upwellings.all, clouds, @shows_junctions) else panic("the cloud is on the lake")
    }
  }
}

// A point that's ashore is brought in far enough that rounding can't put it back.
fn spot_on_lake(point: Point) -> Spot {
  spot = Spot.near(point)
  if is_on_lake(spot) { spot } else { Spot.near(point.normalize_or_zero() * F64(lake_radius - 1)) }
}

// How near to an upwelling a press has to be to reach it through a cloud.
const handle_radius = 50

// A cloud can be held by any part, and so can a plate where there's no cloud over it.
pub fn Pattern.piece_at(self, spot: Spot) -> Piece {
  owner = Piece.upwelling(@upwellings.owner(spot))
  if @spot_of(owner).squared_distance(spot) <= handle_radius * handle_radius { return owner }
  cloud = @pieces()[@upwellings.count()..].min_by(each => @spot_of(each).squared_distance(spot))
    else return owner
  if F64(@spot_of(cloud).squared_distance(spot)).sqrt() <= cloud_radius { cloud } else { owner }
}
