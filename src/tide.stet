// Decides by chance whose voices drop in each verse.
import ../share/hall { Hall }
import ../share/music { verse_count }
import ../share/ring { fewest_voices }
import ./performance { Drops, drops_only_within }

// This is a port so that a test can say which voices drop.
pub locked port Tide = Dice { draw }
default Tide = Dice {}

type Dice {}

fn Dice.draw(self, hall: Hall, ring_size: Size) -> Drops {
  claim drops_only_within(ring_size, result)

  List.filled_by(verse_count, _ => draw_verse(hall, ring_size))
}

fn draw_verse(hall: Hall, ring_size: Size) -> List<Int> {
  require ring_size >= fewest_voices
  claim not result.is_empty() and every seat in result { 0 <= seat < ring_size }

  var seats: List<Int> = List.filled_by(ring_size, seat => seat)
  if Random.below(100) < hall.sink_percent { return seats }
  dropped_count = 1 + Random.below(ring_size * hall.share_percent / 100)
  while seats.size > dropped_count { _ = seats.remove(Random.below(seats.size)) }
  seats
}
