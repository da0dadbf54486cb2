import sim
import tasks
import ./model { plain_filter }

// This is y = -0.875 y2, which rounding turns into y = -y2 for outputs up to 3.
fn ringing() -> Filter { plain_filter(8, 3, [0, -7]) }

fn ring(latest: i32, before: i32) -> Cycle {
  Cycle.through(Stepper.new(ringing()), State { outputs: [latest, before, 0, 0] }, 4)
}

test "a cycle is the same from each of its states" {
  expect each(ring(3, 1), ring(-1, 3), ring(-3, -1), ring(1, -3)) == Cycle {
    start: State { outputs: [3, 1, 0, 0] },
    period: 4,
    low: -3,
    high: 3,
    overflows: false,
    peak: 3,
  }
}

fn is_accepted(latest: i32, period: Int) -> Bool {
  member = State { outputs: [latest, 0, 0, 0] }
  _ = tasks.isolated(() => Cycle.through(Stepper.new(ringing()), member, period)) catch _ {
    return false
  }

  true
}

test "a decaying state or a wrong period never becomes a cycle" {
  sim.allow_panics(2)
  expect is_accepted(3, 4)
  expect not is_accepted(100, 4)
  expect not is_accepted(3, each(1, 3, 8))
}

test "a tally counts every hum, and keeps the largest" {
  var tally = Tally.new(2)
  tally.add(ring(1, 0))
  tally.add(
    Cycle.through(Stepper.new(plain_filter(8, 3, [7])), State { outputs: [-3, 0, 0, 0] }, 1)
  )
  tally.add(ring(3, 0))
  tally.add(ring(2, 2))
  expect (tally.count, tally.stuck_count, tally.peak) == (4, 1, 3)
  expect tally.largest().map(cycle => (cycle.low, cycle.high)) == [(-3, 3), (-3, -3)]
}

test "a carry that never reaches the output isn't a hum" {
  var tally = Tally.new(1)
  carrying = Filter { ..ringing(), carries_error: true }
  tally.add(Cycle.through(Stepper.new(carrying), State { outputs: [0; 4], carry: 3 }, 1))
  expect tally == Tally.new(1)
}

test "a peak is measured from the level, and an output that sticks beside it has none" {
  // Its level is 10 / 3, and rounding down leaves it stuck at 1, 2 or 3.
  filter = Filter { ..model.with_input_taps(plain_filter(8, 3, [5]), [1]).at(10), rounding: :floor }
  stuck = [1, 2, 3].map(output => replay(filter, State { outputs: [i32(output), 0, 0, 0] }, 1))
  expect stuck.map(Cycle.peak) == [3, 2, 0]

  // With its error carried, it goes 3 3 4.
  carrying = Filter { ..filter, carries_error: true }
  expect replay(carrying, State { outputs: [4, 0, 0, 0], carry: 0 }, 3).peak() == 1
}
