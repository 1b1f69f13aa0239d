// Sets a scene's clock, and makes its calls overlap.
import tasks
import time
import server/scenarios { Reply, checkpoint, move_clock, wait }

// ## The clock

pub fn server_time() -> Moment { Moment.checked_from_ms(checkpoint().at) else never }

pub fn move_clock_to(moment: Moment) { move_clock(moment - server_time()) }

// Sets the server's clock to a day and a time in March 2027, whose first day is a Monday.
pub fn set_date(day: Int, time_of_day: Str) {
  date = time.parse("2027-03-{day.zero_pad(2)}T{time_of_day}Z") else panic("that's a time")
  move_clock_to(date)
}

// ## Races

// Starting the server makes each run long, and a simulation then tries only about ten orders. So
// each race is also run for every order in which its calls can set out.

// Runs the test once for each order of the numbers below `count`.
pub fn each_order(count: Int) -> List<Int> {
  var order = List<Int>()
  for next in 0..count { order.insert(each(0..=next), next) }
  order
}

// Starts the calls in this order, `gap` apart, and gives their replies by each call's number.
pub fn race(order: [Int], gap: Duration, call: concurrent fn(Int) -> Reply) -> List<Reply> {
  by_start = tasks.map_index(order.size, place => {
    if gap > 0s { wait(gap * place) }
    call(order[place])
  })

  List.filled_by(order.size, i => by_start[order.find(i) else never])
}
