// Singers that the app plays, so that one or two people can fill a ring.
import ../share/music { Heard, Move }

// A stand-in's id in a ring is its case's name, which is too short to be an account's.
pub table StandIn | title: Str {
  echo            | "Echo"
  marina          | "Marina"
  triton          | "Triton"
  pearl           | "Pearl"
  neptune         | "Neptune"
}

pub fn is_stand_in(singer_id: Str) -> Bool { StandIn.from_name(singer_id) is not none }

// A stand-in is given only what a person would hear. It knows that voices tend to sink, so it
// trusts a neighbor who is higher, and waits for one who is lower to catch up.
pub fn choose(heard: Heard) -> Move {
  if heard.left is :higher or heard.right is :higher { :up } else { :hold }
}
