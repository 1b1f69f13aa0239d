// A choir is a host and a ring of singers, who may give any number of performances.
import ../share/ring { most_voices }

pub type Title = Text
  where not it.is_blank() and it.char_count() <= 60, "Name your choir, in up to 60 characters."

// The singers' ids, clockwise. The last stands beside the first.
pub type Ring = List<Text> where it.size <= most_voices and has_no_repeats(it)

pub data Choir { title: Title, host_id: Text, ring: Ring } where ring.has(host_id)

fn has_no_repeats(ids: [Text]) -> Bool {
  every later in 0..ids.size {
    every earlier in 0..later { ids[earlier] != ids[later] }
  }
}
