// Why going around the loop of places, as the code has it, is the same as plain hunting.
part of goal

// The places that a bell is in, row by row.
spec fn path_of(touch: Touch, novice: Bell) -> [Int] {
  touch.rows.map(row => row.bells.find(novice) else 0)
}

spec fn step_at(stage: Int, first_step: Int, n: Int) -> Int {
  if stage <= 0 { 0 } else { (first_step + n) % (2 * stage) }
}

spec fn place_at(stage: Int, step: Int) -> Int { min(step, 2 * stage - 1 - step) }

spec fn goes_around(path: [Int], stage: Int, first_step: Int) -> Bool {
  every n in 0..path.size { path[n] == place_at(stage, step_at(stage, first_step, n)) }
}

// What's true of any bell's path.
spec fn is_walk(path: [Int], stage: Int) -> Bool {
  (every n in 0..path.size { 0 <= path[n] < stage })
    and every n in 1..path.size { -1 <= path[n] - path[n - 1] <= 1 }
}

// `is_plain_hunt`, said of a path.
spec fn keeps_going(path: [Int], stage: Int) -> Bool {
  (every n in 1..path.size {
    path[n] != path[n - 1] or path[n] == 0 or path[n] == stage - 1
  }) and every n in 2..path.size { path[n] != path[n - 2] }
}

proof fn next_step(stage: Int, first_step: Int, n: Int) {
  require 3 <= stage <= 8, first_step >= 0, n >= 0

  spec step = step_at(stage, first_step, n)
  claim 0 <= step < 2 * stage
  claim step_at(stage, first_step, n + 1) == if step == 2 * stage - 1 { 0 } else { step + 1 }
}

proof fn going_around_keeps_going(path: [Int], stage: Int, first_step: Int) {
  require 3 <= stage <= 8, first_step >= 0, goes_around(path, stage, first_step)

  claim keeps_going(path, stage)
}

// The first two rows settle the rest.
proof fn stays_on_loop(path: [Int], stage: Int, first_step: Int, n: Int) {
  require 3 <= stage <= 8, first_step >= 0, 0 <= n < path.size
  require is_walk(path, stage), keeps_going(path, stage)
  require path[0] == place_at(stage, step_at(stage, first_step, 0))
  require path.size == 1 or path[1] == place_at(stage, step_at(stage, first_step, 1))

  claim path[n] == place_at(stage, step_at(stage, first_step, n))

  if n >= 2 {
    stays_on_loop(path, stage, first_step, n - 1)
    stays_on_loop(path, stage, first_step, n - 2)
    next_step(stage, first_step, n - 1)
  }
}

proof fn joins_loop(path: [Int], stage: Int) {
  require 3 <= stage <= 8, path.size > 0, is_walk(path, stage), keeps_going(path, stage)

  spec going_out = path[0]
  spec coming_in = 2 * stage - 1 - path[0]
  claim goes_around(path, stage, going_out) or goes_around(path, stage, coming_in)

  spec first_step = if path.size == 1 or path[1] == place_at(stage, step_at(stage, going_out, 1)) {
    going_out
  } else {
    coming_in
  }

  prove every n in 0..path.size { path[n] == place_at(stage, step_at(stage, first_step, n)) } by {
    stays_on_loop(path, stage, first_step, n)
  }
}

proof fn path_has_bell(touch: Touch, novice: Bell) {
  require novice <= touch.stage

  spec path = path_of(touch, novice)
  claim path.size == touch.rows.size
  claim every n in 0..path.size { path[n] == touch.rows[n].place_of(novice) }
}

proof fn hunts_go_around(touch: Touch, novice: Bell) {
  require novice <= touch.stage

  spec path = path_of(touch, novice)
  spec stage = touch.stage
  claim is_plain_hunt(touch, novice)
    == (goes_around(path, stage, novice - 1) or goes_around(path, stage, 2 * stage - novice))

  path_has_bell(touch, novice)
  prove path[0] == novice - 1
  prove is_walk(path, stage)
  prove is_plain_hunt(touch, novice) == keeps_going(path, stage)
  if keeps_going(path, stage) { joins_loop(path, stage) }
  if goes_around(path, stage, novice - 1) { going_around_keeps_going(path, stage, novice - 1) }
  if goes_around(path, stage, 2 * stage - novice) {
    going_around_keeps_going(path, stage, 2 * stage - novice)
  }
}
