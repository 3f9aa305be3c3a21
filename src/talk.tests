import ./playthrough { all_answers, all_issues }

const swims = Answer { topic: :chat(:holiday), style: :cosy }
const tows_a_swan = Answer { topic: :chat(:best_day), style: :grand }
const sinks = Answer { topic: :chat(:midnight), style: :gloomy }
const cannot_read = Answer { topic: :chat(:book), style: :cosy }

test "two answers to one question conflict" {
  expect conflict(
    Answer { topic: :chat(:age), style: :grand },
    Answer { topic: :chat(:age), style: :cosy },
  )
}

test "answers to different questions conflict only on opposite sides of one matter" {
  expect conflict(swims, sinks)
  expect not conflict(swims, tows_a_swan)
  expect not conflict(swims, cannot_read)
  expect not conflict(sinks, Answer { topic: :chat(:age), style: :grand })
}

test "an excuse conflicts only with a different excuse for the same thing" {
  excuse = Answer { topic: :excuse(each(all_issues())), style: each(Style.all) }
  others = Style.all.filter(style => style != excuse.style).map(style => Answer { ..excuse, style })
  expect all_answers().filter(answer => conflict(excuse, answer)) == others
}

// Reads a stance from the words alone, as a player has to.
fn stance_in(line: Str) -> Stance? {
  if line.contains("can't swim") { return :no(:swimming) }
  if line.contains("swam") or line.contains("swimming") { return :yes(:swimming) }
  if line.contains("can't read") { return :no(:reading) }
  if line.contains("I read") { return :yes(:reading) }
  if line.contains("never married") or line.contains("never did marry") { return :no(:marriage) }
  if line.contains("wife") { return :yes(:marriage) }
  if line.contains("only child") { return :no(:family) }
  if line.contains("brother") or line.contains("sister") { return :yes(:family) }
  if line.contains("never been abroad") { return :no(:travel) }
  if line.lower_ascii().contains("abroad") or line.contains("Rome") { return :yes(:travel) }
  none
}

test "an answer takes a side only if its words do" {
  answer = Answer { topic: :chat(each(SmallTalk.all)), style: each(Style.all) }
  expect answer.stance() == stance_in(answer.line())
}

test "an excuse for a question lets nothing slip in its words either" {
  excuse = Answer { topic: :excuse(:question(each(SmallTalk.all))), style: each(Style.all) }
  expect stance_in(excuse.line()) is none
}

// The word that a question and its subject have to use, where it isn't the topic's own name.
fn key_words(topic: SmallTalk) -> (Text, Text) {
  match topic {
    :surname => ("name", "name")
    :breakfast => ("you ate", "breakfast")
    :birthplace => ("born", "birthplace")
    :home => ("live", "home")
    :job => ("work", "job")
    :age => ("How old", "age")
    :midnight => ("midnight", "night")
    else => (topic.name.replace("_", " "), topic.name.replace("_", " "))
  }
}

test "each question and each subject is about the topic whose answers it's given" {
  topic = each(SmallTalk.all)
  (in_question, in_subject) = key_words(topic)
  expect topic.question.contains(in_question) and topic.subject.contains(in_subject)
}
