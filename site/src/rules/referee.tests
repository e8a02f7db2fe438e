import ./court { Spot, Surface }

fn touching(surface: Surface, across: Int, depth: Int, height: Int) -> Sample {
  Sample { time: 0, spot: Spot { across, depth, height }, touch: surface }
}

fn front(height: Int) -> Sample { touching(:wall(:front), 3000, 0, height) }
fn side(depth: Int, height: Int) -> Sample { touching(:wall(:left), 0, depth, height) }
fn back(height: Int) -> Sample { touching(:wall(:back), 3000, 9750, height) }
fn bounce(across: Int = 1000, depth: Int = 7000) -> Sample { touching(:floor, across, depth, 0) }

test "the lines on the front wall count against the striker" {
  expect judge_return([front(480), bounce(), bounce()]) == :fault(:tin, 0)
  expect judge_return([front(481), bounce(), bounce()]) == :good(0, 2)
  expect judge_return([front(4569), bounce(), bounce()]) == :good(0, 2)
  expect judge_return([front(4570), bounce(), bounce()]) == :fault(:out, 0)
}

test "a ball may go by way of other walls, but not by way of the floor" {
  expect judge_return([back(900), side(5000, 2000), front(900), bounce(), bounce()]) == :good(2, 4)
  expect judge_return([side(5000, 900), bounce(), front(900), bounce()]) == :fault(:down, 1)
  expect judge_return([]) == :fault(:down, 0)
}

test "the out line slopes along the side walls" {
  expect judge_return([front(4000), side(4875, 3349), bounce(), bounce()]) == :good(0, 3)
  expect judge_return([front(4000), side(4875, 3350), bounce(), bounce()]) == :fault(:out, 1)
  expect judge_return([front(4000), bounce(), back(2130), bounce()]) == :fault(:out, 2)
  expect judge_return([front(4000), touching(:ceiling, 10, 10, 7000)]) == :fault(:out, 1)
}

test "the first fault is the one that's called, and a dead ball can't go out" {
  expect judge_return([side(4875, 4000), front(100), bounce()]) == :fault(:out, 0)
  expect judge_return([front(100), side(4875, 4000), bounce()]) == :fault(:tin, 0)
  expect judge_return([front(900), bounce(), bounce(), back(3000)]) == :good(0, 2)
}

test "a serve goes above the service line, to the far back quarter" {
  expect judge_serve([front(1781), bounce(), bounce()], :right) == :good(0, 2)
  expect judge_serve([front(1780), bounce(), bounce()], :right) == :fault(:serve_too_low, 0)
  expect judge_serve([front(3000), bounce(), bounce()], :left) == :fault(:serve_misplaced, 1)

  short = [front(3000), bounce(depth: 5440), bounce()]
  expect judge_serve(short, :right) == :fault(:serve_misplaced, 1)

  boasted = [side(2000, 2000), front(3000), bounce(), bounce()]
  expect judge_serve(boasted, :right) == :fault(:serve_off_side_wall, 0)
}

test "a serve that bounces on a line of the quarter is a fault, from either box" {
  expect judge_serve([front(3000), bounce(across: 3199), bounce()], :right) == :good(0, 2)
  expect judge_serve([front(3000), bounce(across: 3201), bounce()], :left) == :good(0, 2)
  expect judge_serve([front(3000), bounce(depth: 5441), bounce()], :right) == :good(0, 2)

  on_the_line = [front(3000), bounce(across: 3200), bounce()]
  expect judge_serve(on_the_line, :right) == :fault(:serve_misplaced, 1)
  expect judge_serve(on_the_line, :left) == :fault(:serve_misplaced, 1)
}
