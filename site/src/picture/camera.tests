test "the front wall is in the middle of the picture" {
  corner = project(Vector {})
  expect corner.x.is_near(271.3, 0.1) and corner.y.is_near(475.9, 0.1)
  expect not is_on_wall(Pixel { x: 500.0, y: 480.0 }) and is_on_wall(Pixel { x: 500.0, y: 470.0 })
}

test "pointing at where a spot is drawn aims at that spot" (aim: Aim) {
  if aim.wall == :back or aim.height > shot.highest_aim { return }
  expect aim_near(project(Vector.at(aim.spot()))).spot() == aim.spot()
}
