import ../rules/court { Sample, Spot }
import ../rules/referee

fn is_good_serve_to(point: Vector, box: Half) -> Bool {
  front = Sample {
    time: 0,
    spot: Spot { across: 3200, depth: 0, height: 3000 },
    touch: :wall(:front),
  }

  bounce = Sample { time: 0, spot: point.spot(), touch: :floor }
  referee.judge_serve([front, bounce, bounce], box) is :good(_, _)
}

test "a serve is good just inside the floor's painted lines, and not on them" {
  [short_line, half_court_line, ..] = floor_lines() else panic("the floor has its lines")
  for point in short_line + half_court_line {
    expect Half.all.all(box => not is_good_serve_to(point, box))
  }

  for point in half_court_line {
    expect is_good_serve_to(point + Vector { x: 0.001, y: 0.001 }, :left)
    expect is_good_serve_to(point + Vector { x: -0.001, y: 0.001 }, :right)
  }
}

test "a back quarter is the floor between those lines and the walls" {
  expect back_quarter(:left) == floor_patch(0.0, 5.44, 3.2, 9.75)
  expect back_quarter(:right) == floor_patch(3.2, 5.44, 6.4, 9.75)
}

test "a ball is out on each wall's painted line, and in just under it" {
  for wall in Wall.all {
    line = out_line(wall)
    for point in [line[0], line[0].blend(line[1], 0.5), line[1]] {
      on_line = Sample { time: 0, spot: point.spot(), touch: :wall(wall) }
      under = Sample { ..on_line, spot: (point - Vector { z: 0.001 }).spot() }
      expect referee.is_out(on_line) and not referee.is_out(under)
    }
  }
}
