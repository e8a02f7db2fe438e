test "the floor and the empty corners aren't walls" {
  expect not is_on_wall(Pixel { x: 200.0, y: 200.0 }) and not is_on_wall(Pixel { x: 20.0, y: 20.0 })
  expect is_on_wall(Pixel { x: 200.0, y: 350.0 }) and is_on_wall(Pixel { x: 100.0, y: 200.0 })
}

test "pointing at where a spot is drawn aims at that spot, on all four walls" (aim: Aim) {
  if aim.height > shot.highest_aim { return }
  expect aim_near(on_wall(aim.wall, Vector.at(aim.spot()))).spot() == aim.spot()
}

test "a place on the floor is found again from its pixel" (place: Place) {
  pixel = from_above(Vector.on_floor(place))
  expect place_near(pixel) == place
  if 0 < place.across < court.width and 0 < place.depth < court.length { expect is_on_floor(pixel) }
}

expect not is_on_floor(Pixel { x: 20.0, y: 20.0 })
