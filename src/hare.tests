import ./talk { SmallTalk, Style }

fn said(lap: Int, chat: SmallTalk, style: Style) -> Remembered {
  Remembered {
    lap,
    end: if lap % 2 == 1 { :top } else { :bottom },
    answer: Answer { topic: :chat(chat), style },
  }
}

test "he quotes both answers when a question gets two" {
  var hare = Hare.new()
  expect hare.listen(said(1, :age, :grand)) is none
  expect hare.listen(said(1, :job, :cosy)) is none
  expect hare.listen(said(2, :age, :cosy))
    == Doubt { earlier: said(1, :age, :grand), later: said(2, :age, :cosy) }
}

test "he catches a hedgehog that contradicts itself at one end" {
  var hare = Hare.new()
  expect hare.listen(said(1, :holiday, :cosy)) is none
  expect hare.listen(said(1, :fear, :cosy)) is not none
}

test "he quotes the latest answer that conflicts, and has just one doubt" {
  // The hedgehog swims on its holiday and on its best day, and its fear is that it can't.
  var hare = Hare.new()
  for past in [said(1, :holiday, :cosy), said(2, :best_day, :grand), said(2, :age, :cosy)] {
    expect hare.listen(past) is none
  }

  expect hare.listen(said(3, :fear, :cosy))?.earlier == said(2, :best_day, :grand)
  expect hare.doubts.size == 1
}

test "one slip is counted once, however often it's repeated" {
  var hare = Hare.new()
  for (lap, topic) in [
    (1, SmallTalk.holiday),
    (1, SmallTalk.fear),
    (2, SmallTalk.holiday),
    (2, SmallTalk.fear),
  ] {
    _ = hare.listen(said(lap, topic, :cosy))
  }

  expect hare.doubts.size == 1
}

test "the third doubt makes him sure" {
  var hare = Hare.new()
  for topic in [SmallTalk.age, SmallTalk.motto, SmallTalk.friend] {
    _ = hare.listen(said(1, topic, :grand))
    expect not hare.is_sure()
    _ = hare.listen(said(2, topic, :gloomy))
  }

  expect hare.is_sure()
}
