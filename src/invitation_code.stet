// The code that lets someone into a choir. It's short enough to read out across a room.
import clock { random_id }

// This leaves out the characters that are easily mistaken for others, such as 0 and O.
const alphabet = "ABCDEFGHJKLMNPQRSTUVWXYZ23456789"
const length = 10

pub fn draw() -> Text {
  var code = ""
  for _ in 0..length { code.push_char(Char(alphabet[random_id(alphabet.size)])) }
  code
}

// Forgives the ways in which a person might type a code.
pub fn tidy(typed: Str) -> Text { typed.upper_ascii().replace(" ", "").replace("-", "") }

expect tidy(" abcde-23456 ") == "ABCDE23456"
