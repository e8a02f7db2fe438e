const corner = Place { across: 0, depth: 0 }
const far = Place { across: 3000, depth: 4000 }

test "a gap is rounded up to the millimeter" {
  expect gap(corner, corner) == 0 and gap(corner, far) == 5000
  expect gap(corner, Place { across: 1, depth: 1 }) == 2
}

test "a run that falls between two millimeters stops short, whichever way it goes" {
  expect toward(corner, far, 1001) == Place { across: 600, depth: 800 }
  expect toward(far, corner, 1001) == Place { across: 2400, depth: 3200 }
  expect toward(corner, far, 0) == corner and toward(corner, far, 6000) == far
}
