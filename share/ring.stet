// A ring's size, and who is beside whom. Its seats are numbered clockwise from 0, and everyone
// faces the middle.

// With fewer than three, a singer's two neighbors would be the same voice.
pub const fewest_voices = 3
pub const most_voices = 12

// The singers' ids, by seat. The last stands beside the first.
pub type Ring = List<Text> where it.size <= most_voices and has_no_repeats(it)

fn has_no_repeats(ids: [Text]) -> Bool {
  every later in 0..ids.size {
    every earlier in 0..later { ids[earlier] != ids[later] }
  }
}

// The ids of the people in a ring who are away.
pub type Away = Set<Text>

pub fn left_of(seat: Size, size: Size) -> Size {
  require seat < size
  claim result == (seat + 1) % size

  if seat == size - 1 { 0 } else { seat + 1 }
}

pub fn right_of(seat: Size, size: Size) -> Size {
  require seat < size
  claim result < size and left_of(result, size) == seat

  if seat == 0 { size - 1 } else { seat - 1 }
}
