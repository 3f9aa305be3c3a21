// Both conversations, with the two answers to each question facing each other. The hare checks
// answers in the order that he heard them, so each column also reads in the order that it happened.
import ./dialogue
import ./hare { End }
import ./race { Exchange, Race }
import ./screen { Page, hanging }
import ./talk { Topic }
import ./twin { Reason }

const divider = " | "
const column_width = (screen.width - divider.size) / 2

// One end's exchange, in the parts that line up with the other end's. Each is a list of lines.
data Column { question: List<Text> = [], answer: List<Text> = [], reaction: List<Text> = [] }

pub fn show(race: Race, edit page: Page) {
  page.paragraph("=== WHAT YOU BOTH SAID ===")
  add_columns(edit page, ["YOU, AT THE TOP"], ["BRAMBLE, AT THE BOTTOM"])
  for exchange in race.exchanges.filter(exchange => not exchange.question.is_check) {
    left = column(race, exchange.question.topic, :top)
    right = column(race, exchange.question.topic, :bottom)
    page.add("-".repeat(column_width) + "-+-" + "-".repeat(column_width))
    add_columns(edit page, left.question, right.question)
    add_columns(edit page, left.answer, right.answer)
    add_columns(edit page, left.reaction, right.reaction)
  }
}

fn add_columns(edit page: Page, left: [Text], right: [Text]) {
  for row in 0..max(left.size, right.size) {
    line = (left.get(row) else "").pad_end(column_width) + divider + (right.get(row) else "")
    page.add_verbatim(line.trim_end())
  }
}

fn column(race: Race, topic: Topic, end: End) -> Column {
  exchange = race.exchange_about(topic, end) else return Column { question: ["(Never asked.)"] }

  var question: List<Text> = ["(Lap {exchange.said.lap})"]
  if dialogue.remark(race, exchange.question) is some(remark) {
    question += speech("HARE: ", remark)
  }

  question += speech("HARE: ", dialogue.asking(exchange.question))

  var answer = speech(if end == :top { "YOU:  " } else { "HER:  " }, exchange.said.answer.line())
  if exchange.reason is some(reason) { answer += speech("      ", aside(reason, exchange)) }

  var reaction = speech("HARE: ", dialogue.reaction(race, exchange))
  if exchange.question.is_dull { reaction += speech("      ", "(He yawns.)") }
  Column { question, answer, reaction }
}

fn speech(label: Str, text: Str) -> List<Text> { hanging(label, text, column_width) }

fn aside(reason: Reason, exchange: Exchange) -> Text {
  mood = exchange.question.mood.name
  match reason {
    :knew => "(She knew this one.)"
    :habit => "(Habit: he was {mood}.)"
    :dodged => "(He was {mood}, but her habit wouldn't have fitted the story.)"
  }
}
