// A choir is a host and a ring of singers, who may give any number of performances.
import calls
import ../share/ring { Away, Ring, most_voices }
import ./stand_ins { is_stand_in }

pub type Title = Text
  where not it.is_blank() and it.char_count() <= 60, "Name your choir, in up to 60 characters."

// How long a host has to say that they're still there, before the choir can be taken over.
const time_to_answer = 24h * 7

// A singer has asked whether the host is still there. They may have left the choir since.
pub data Question { asker_id: Text, asked_at: Moment }

pub fn Question.deadline(self) -> Moment { @asked_at + time_to_answer }

pub data Choir {
  title: Title,
  host_id: Text,
  code: Text,
  ring: Ring,
  performance_count: Int = 0,
  question: Question? = none,
  away: Away = Set(),
} where ring.has(host_id) and away.all(id => ring.has(id))

pub fn Choir.add(edit self, singer_id: Str) {
  require not @ring.has(singer_id)
  claim if succeeds { @ring.filter(id => id != singer_id) == old @ring }

  if @ring.size >= most_voices {
    fail calls.invalid("The ring is full. It holds {most_voices} voices.")
  }

  @ring.push(singer_id)
}

pub fn Choir.remove(edit self, singer_id: Str) {
  if singer_id == @host_id {
    fail calls.invalid("The host can't leave, but can hand the choir on or disband it.")
  }

  @away.swap_remove(singer_id)
  @ring = @ring.filter(id => id != singer_id)
}

pub fn Choir.replace_code(edit self, code: Str) {
  require code != @code  // A code is 50 random bits, so only a bug would draw the same one.

  @code = code
}

// Whether the host has left the question unanswered for long enough to lose the choir.
pub fn Choir.may_be_taken_over(self, now: Moment) -> Bool {
  @question is some(question) and now >= question.deadline()
}

// Makes another person in the ring its host.
pub fn Choir.pass_to(edit self, singer_id: Str) {
  if singer_id == @host_id { fail calls.invalid("You're the host already.") }
  if is_stand_in(singer_id) { fail calls.invalid("A stand-in can't be the host.") }
  _ = @place_of(singer_id)
  @host_id = singer_id
  @question = none
}

// Puts a singer just before another, or else last.
pub fn Choir.move(edit self, singer_id: Str, before: Str?) {
  claim is_permutation(@ring, old @ring)

  from = @place_of(singer_id)
  gap = if before is some(next_id) { @place_of(next_id) } else { @ring.size }
  var order: List<Text> = @ring
  moved = order.remove(from)
  order.insert(if gap > from { gap - 1 } else { gap }, moved)
  @ring = order
}

fn Choir.place_of(self, singer_id: Str) -> Int {
  @ring.find(singer_id) else fail calls.invalid("That singer is no longer in the choir.")
}
