import ../../share/drift { Step }

const wanderer = Voice {
  steps: [
    Step { is_dropped: true, during: -1, move: :down, is_sung_for: false, after: -2 },
    Step { is_dropped: true, during: -3, move: :up, is_sung_for: false, after: -2 },
  ],
}

expect line_points(wanderer) == "0,0 2,100 7,100 9,200 10,200 12,300 17,300 19,200 20,200 86,200"

test "the scale reaches a voice that went sharp, and a dip that didn't last" {
  sharp = Voice {
    steps: [Step { is_dropped: false, during: 1, move: :up, is_sung_for: false, after: 2 }],
  }

  scale = Scale(Drift { voices: [wanderer, sharp], strikes: [], is_won: false })
  expect scale == Scale { highest: 2, lowest: -3 }
  expect scale.top() == -250 and scale.height() == 600
}

test "in a ring of any size, the lines on one pitch lie apart, and within a sixth of a step of it" {
  size = each(3..=12)
  shifts = List.filled_by(size, seat => nudge(seat, size))
  expect shifts.all(shift => shift.abs() <= 17)
  expect every seat in 1..size { shifts[seat] - shifts[seat - 1] >= 3 }
}
