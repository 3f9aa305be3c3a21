// Both conversations, with the two answers to each question facing each other. The hare checks
// answers in the order that he heard them, so each column also reads in the order that it happened,
// except that the player's excuse comes last in its lap.
import ./dialogue
import ./hare { End }
import ./itinerary { Question }
import ./page { Page, hanging, width }
import ./race { Exchange, Race }
import ./talk { Topic }
import ./twin { Reason }

const divider = " | "
const column_width = (width - divider.size) / 2

// One end's exchange, in the parts that line up with the other end's. Each is a list of lines.
data Column { question: List<Text> = [], answer: List<Text> = [], reaction: List<Text> = [] }

pub fn show(race: Race, edit page: Page) {
  page.paragraph("=== WHAT YOU BOTH SAID ===")
  add_columns(edit page, ["YOU, AT THE TOP"], ["BRAMBLE, AT THE BOTTOM"])
  var asked = race.exchanges.map(exchange => (exchange.said.lap, exchange.question))
  if race.turn() is :question(waiting) { asked.push((race.lap, waiting)) }
  asked.sort_by(((lap, question)) => (lap, question.about is :doubt(_)))
  for (_, question) in asked.filter(((_, question)) => not question.is_check) {
    left = column(race, question.topic(), :top)
    right = column(race, question.topic(), :bottom)
    page.add("-".repeat(column_width) + "-+-" + "-".repeat(column_width))
    add_columns(edit page, left.question, right.question)
    add_columns(edit page, left.answer, right.answer)
    add_columns(edit page, left.reaction, right.reaction)
  }
}

fn add_columns(edit page: Page, left: [Text], right: [Text]) {
  for row in 0..max(left.size, right.size) {
    line = (left.get(row) else "").pad_end(column_width) + divider + (right.get(row) else "")
    page.add_verbatim(line.trim_end())
  }
}

fn column(race: Race, topic: Topic, end: End) -> Column {
  if end == :top and race.turn() is :question(waiting) and waiting.topic() == topic {
    return Column { question: asking(race, race.lap, waiting), answer: ["(Never answered.)"] }
  }

  exchange = race.exchange_about(topic, end) else return Column { question: ["(Never asked.)"] }

  var answer = speech(if end == :top { "YOU:  " } else { "HER:  " }, exchange.said.answer.line())
  if exchange.reason is some(reason) { answer += speech("      ", aside(reason, exchange)) }

  var reaction = speech("HARE: ", dialogue.reaction(race, exchange))
  if exchange.question.is_dull { reaction += speech("      ", "(He yawns.)") }
  Column { question: asking(race, exchange.said.lap, exchange.question), answer, reaction }
}

fn asking(race: Race, lap: Int, question: Question) -> List<Text> {
  var lines: List<Text> = ["(Lap {lap})"]

  // The player volunteers an excuse, and only the twin is asked for one.
  if question.about is :doubt(doubt) and not question.is_check {
    return lines + speech("", "(You bluff about {doubt.issue.subject()}.)")
  }

  if dialogue.remark(race, question) is some(remark) { lines += speech("HARE: ", remark) }
  lines + speech("HARE: ", dialogue.asking(question))
}

fn speech(label: Str, text: Str) -> List<Text> { hanging(label, text, column_width) }

fn aside(reason: Reason, exchange: Exchange) -> Text {
  mood = exchange.question.mood.name
  match reason {
    :knew => "(She knew this one.)"
    :habit => "(Habit: he was {mood}.)"
    :dodged => "(He was {mood}, but her habit wouldn't have fitted the story.)"
  }
}
