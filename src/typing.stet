// Reads what the player types. The line has already been trimmed and put in lower case.
import ./talk { Answer, Style }

// A style's number in the menu, or its name.
pub fn parse_style(line: Str) -> Style? {
  Style.all.first_where(style => line == style.name or line == "{Int(style) + 1}")
}

// Numbers from the menu of `offered`, as in "1 3", "1,3" or "13", or else the word "none". A blank
// line or a repeated number is more likely a slip than a choice, so neither is accepted.
pub fn parse_facts(line: Str, offered: [Answer]) -> List<Answer>? {
  claim if result is some(facts) {
    every fact in facts { offered.has(fact) }
  }

  // The player's message is never given up, unless they say so.
  claim (result is some(facts) and facts.is_empty()) == (line == "none")

  var chosen = List<Answer>()
  if line == "none" { return chosen }
  for byte in line.bytes {
    if byte is ' ' | ',' { continue }
    fact = try offered.get(Int(try byte.to_digit(10)) - 1)
    if chosen.has(fact) { return none }
    chosen.push(fact)
  }

  if chosen.is_empty() { none } else { chosen }
}
