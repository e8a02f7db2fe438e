test "the front wall is in the middle of the picture" {
  corner = project(Vector {})
  expect corner.x.is_near(271.3, 0.1) and corner.y.is_near(475.9, 0.1)
  expect not is_on_wall(Pixel { x: 500.0, y: 480.0 }) and is_on_wall(Pixel { x: 500.0, y: 470.0 })
}

test "pointing at where a spot is drawn aims at that spot" (aim: Aim) {
  if aim.wall == :back or aim.height > shot.highest_aim { return }
  expect aim_near(project(Vector.at(aim.spot()))).spot() == aim.spot()
}

test "a place on the floor is found again from its pixel" (place: Place) {
  pixel = project(Vector.on_floor(place))
  expect place_near(pixel) == place
  if 0 < place.across < court.width and 0 < place.depth < court.length { expect is_on_floor(pixel) }
}

expect place_near(Pixel { x: 500.0, y: horizon }) == Place { across: 3200, depth: 0 }
expect place_near(Pixel { x: 5000.0, y: 5000.0 }) == Place { across: 6400, depth: 9750 }
expect not is_on_floor(Pixel { x: 500.0, y: 795.0 })
