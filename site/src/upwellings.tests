import ./helpers { loose, loose_at }

test "upwellings have to be in the lake, and apart" {
  expect Upwellings.of([]) is none
  expect Upwellings.of([loose(430, 0), loose(386, 0)]) is not none
  expect Upwellings.of([loose(431, 0)]) is none
  expect Upwellings.of([loose(0, 0), loose(200, 0), loose(0, 43)]) is none
}

test "crust belongs to the nearest upwelling, and a tie goes to the first" {
  upwellings = loose_at([(100, 0), (-100, 0), (0, 300)])
  expect upwellings.owner(Spot { x: -1, y: 0 }) == 1
  expect upwellings.owner(Spot { x: 0, y: 0 }) == 0
  expect upwellings.owner(Spot { x: 0, y: 133 }) == 0
  expect upwellings.owner(Spot { x: 0, y: 134 }) == 2
}

test "an upwelling can't be put on another, or moved once it's anchored" {
  var upwellings = loose_at([(100, 0), (-100, 0)])
  expect not upwellings.place(0, loose(-100, 10))
  expect upwellings.place(0, Upwelling { ..loose(101, 0), is_anchored: true })
  expect not upwellings.place(0, loose(200, 0))
  expect upwellings.spots() == [Spot { x: 101, y: 0 }, Spot { x: -100, y: 0 }]
}
