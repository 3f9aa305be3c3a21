import ./talk { SmallTalk, Style }

fn said(lap: Int, chat: SmallTalk, style: Style) -> Remembered {
  Remembered {
    lap,
    end: if lap % 2 == 1 { :top } else { :bottom },
    answer: Answer { topic: :chat(chat), style },
  }
}

test "he quotes both answers when a question gets two" {
  var hare = Hare.new()
  expect hare.listen(said(1, :age, :grand)) is none
  expect hare.listen(said(1, :job, :cosy)) is none
  expect hare.listen(said(2, :age, :cosy))
    == Doubt { earlier: said(1, :age, :grand), later: said(2, :age, :cosy), issue: :question(:age) }
}

test "he catches a hedgehog that contradicts itself at one end" {
  var hare = Hare.new()
  expect hare.listen(said(1, :holiday, :cosy)) is none
  expect hare.listen(said(1, :fear, :cosy)) is not none
}

test "he quotes the latest answer that conflicts, and has just one doubt" {
  // The hedgehog swims on its holiday and on its best day, and its fear is that it can't.
  var hare = Hare.new()
  for past in [said(1, :holiday, :cosy), said(2, :best_day, :grand), said(2, :age, :cosy)] {
    expect hare.listen(past) is none
  }

  expect hare.listen(said(3, :fear, :cosy))?.earlier == said(2, :best_day, :grand)
  expect hare.doubts.size == 1
}

test "one slip is counted once, however often it's repeated" {
  var hare = Hare.new()
  for (lap, topic) in [
    (1, SmallTalk.holiday),
    (1, SmallTalk.fear),
    (2, SmallTalk.holiday),
    (2, SmallTalk.fear),
  ] {
    _ = hare.listen(said(lap, topic, :cosy))
  }

  expect hare.doubts.size == 1
}

test "the third doubt makes him sure" {
  var hare = Hare.new()
  for topic in [SmallTalk.age, SmallTalk.motto, SmallTalk.friend] {
    _ = hare.listen(said(1, topic, :grand))
    expect not hare.is_sure()
    _ = hare.listen(said(2, topic, :gloomy))
  }

  expect hare.is_sure()
}

fn excuse(lap: Int, issue: Issue, style: Style) -> Remembered {
  Remembered { ..said(lap, :age, style), answer: Answer { topic: :excuse(issue), style } }
}

fn hare_who_heard(answers: [Remembered]) -> Hare {
  var hare = Hare.new()
  for answer in answers { _ = hare.listen(answer) }
  hare
}

// He has had the same excuse at both ends, after these answers.
fn hare_who_accepted(issue: Issue, answers: [Remembered]) -> Hare {
  var hare = hare_who_heard(answers + [excuse(3, issue, :cosy), excuse(4, issue, :cosy)])
  expect hare.relent(issue) == Retraction { issue, doubts_left: hare.standing().size }
  hare
}

test "a doubt over two answers to one question is about the question, though they take sides" {
  hare = hare_who_heard([said(1, :book, :grand), said(2, :book, :cosy), said(2, :job, :cosy)])
  expect hare.doubts.map(doubt => doubt.issue) == [:question(:book), :matter(:reading)]
}

test "the same excuse at both ends drops every doubt about its matter, and no other" {
  wife = [said(1, :spines, :cosy), said(2, :midnight, :grand), said(3, :prize, :cosy)]
  hare = hare_who_accepted(:matter(:marriage), wife + [said(2, :age, :cosy), said(3, :age, :grand)])
  expect hare.doubts.size == 3 and not hare.is_sure()
  expect hare.standing().map(doubt => doubt.issue) == [:question(:age)]
}

test "he drops nothing for one end's word, for different excuses or for another thing's" {
  issue: Issue = :question(:age)
  second =
    each(excuse(3, issue, :cosy), excuse(4, issue, :grand), excuse(4, :question(:job), :cosy))
  var hare =
    hare_who_heard([said(1, :age, :grand), said(2, :age, :cosy), excuse(3, issue, :cosy), second])
  expect hare.relent(issue) is none and hare.standing() == hare.doubts
}

test "once a matter is explained, he doubts opposite sides of it only as answers to one question" {
  var hare = hare_who_accepted(:matter(:reading), [said(1, :job, :cosy), said(2, :prize, :gloomy)])
  expect hare.listen(said(5, :book, :grand)) is none
  expect hare.listen(said(6, :book, :cosy))?.issue == :question(:book)
}

test "an explained matter doesn't hide an earlier answer to the same question" {
  var hare = hare_who_accepted(:matter(:reading), [said(1, :book, :gloomy), said(1, :job, :cosy)])
  expect hare.listen(said(4, :book, :cosy))?.earlier == said(1, :book, :gloomy)
}

test "explaining a question doesn't explain the matter that its answers disagreed on" {
  var hare = hare_who_accepted(:question(:book), [said(1, :book, :grand), said(2, :book, :cosy)])
  expect hare.listen(said(5, :job, :cosy))?.issue == :matter(:reading)
}
