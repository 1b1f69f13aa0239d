import ../../share/drift { Step }
import ../../share/music { Move }

const wanderer = Voice {
  steps: [
    Step { is_dropped: true, during: -1, move: :down, is_sung_for: false, after: -2 },
    Step { is_dropped: true, during: -3, move: :up, is_sung_for: false, after: -2 },
  ],
}

expect line_points(wanderer) == "0,0 2,100 7,100 9,200 10,200 12,300 17,300 19,200 20,200 86,200"

test "the scale reaches a voice that went sharp, and a dip that didn't last" {
  sharp = Voice {
    steps: [Step { is_dropped: false, during: 1, move: :up, is_sung_for: false, after: 2 }],
  }

  scale = Scale(Drift { voices: [wanderer, sharp], strikes: [], is_won: false })
  expect scale == Scale { highest: 2, lowest: -3 }
  expect scale.top() == -250 and scale.height() == 600
}

test "in a ring of any size, the lines on one pitch lie apart, and within a sixth of a step of it" {
  size = each(3..=12)
  shifts = List.filled_by(size, seat => nudge(seat, size))
  expect shifts.all(shift => shift.abs() <= 17)
  expect every seat in 1..size { shifts[seat] - shifts[seat - 1] >= 3 }
}

expect (paired_diamond_shift, paired_diamond_width) == (2.9, 4.0)

// One verse, sung a step flat by four voices, of whom the first `passed_over` have no move.
fn one_verse(passed_over: Int, strikers: [Size]) -> Drift {
  voices = List.filled_by(4, seat => {
    move = if seat < passed_over { none } else { some(Move.hold) }
    Voice { steps: [Step { is_dropped: true, during: -1, move, is_sung_for: false, after: -1 }] }
  })

  Drift { voices, strikes: strikers.map(seat => Strike { seat, verse: 1 }), is_won: true }
}

test "the marks on one pitch are spread back from where the move starts to where the drop ends" {
  (count, expected) = each((1, [7.0].list()), (2, [7.0, 4.5]), (3, [7.0, 4.5, 2.0]))
  expect List.filled_by(count, seat => mark_x(one_verse(count, []), seat, 1)) == expected
}

test "two diamonds go side by side in the ring's order, and a mark goes under the lower" {
  drift = one_verse(1, [2, 1])
  scale = Scale(drift)
  expect drift.strikes.map(strike => diamond_place(drift, scale, strike)) == [
    DiamondPlace { across: 5.8, down: 63.5, side: :right },
    DiamondPlace { across: 5.8, down: 61.5, side: :left },
  ]
  expect move_place(drift, scale, 0, 1)
    == MovePlace { across: 8.1, down: 63.5, is_under_diamond: true }
}
