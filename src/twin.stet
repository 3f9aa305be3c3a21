// The twin at the bottom of the field. Her answers come from her habit, the hare's mood and what
// she knows, and she has no way to see anything else.
import ./talk { Answer, Style, Topic, conflict }

pub type Mood = smug | weary | cross

// The style that she improvises in, for each of the hare's moods.
pub table Habit | if_smug: Style | if_weary: Style | if_cross: Style {
  obliging      | :grand         | :cosy           | :gloomy
  contrary      | :gloomy        | :grand          | :cosy
  peculiar      | :cosy          | :gloomy         | :grand
}

pub fn Habit.style_for(self, mood: Mood) -> Style {
  match mood {
    :smug => @if_smug
    :weary => @if_weary
    :cross => @if_cross
  }
}

// Each style is her habit in one mood, so unless she dodged, her answer gives away his mood.
claim every habit: Habit {
  Style.all.all(style => Mood.all.any(mood => habit.style_for(mood) == style))
}

// Why she gave an answer. She dodges when her habit would conflict with something that she knows.
pub type Reason = knew | habit | dodged

pub data Reply { answer: Answer, reason: Reason }

pub type Twin { pub readonly habit: Habit, pub readonly knows: List<Answer> = [] }

pub fn Twin.new(habit: Habit) -> Twin { Twin { habit } }

pub fn Twin.learn(edit self, fact: Answer) {
  claim @knows == old @knows + [fact]

  @knows.push(fact)
}

// Whether a twin who knew just these facts would give this reply, and for this reason. With no
// answer to repeat, she goes round the menu from her habit, and stops at the first that's safe.
pub spec fn follows_from(
  reply: Reply,
  known: [Answer],
  habit: Habit,
  topic: Topic,
  mood: Mood,
) -> Bool {
  opaque

  if reply.answer.topic != topic { return false }
  if known.any(fact => fact.topic == topic) {
    return reply.reason == :knew and known.has(reply.answer)
  }

  usual = habit.style_for(mood)
  steps = steps_round_menu(usual, reply.answer.style)
  reply.reason == (if steps == 0 { :habit } else { :dodged })
    and known.all(fact => not conflict(fact, reply.answer))
    and every style: Style {
      if steps_round_menu(usual, style) < steps {
        known.any(fact => conflict(fact, Answer { topic, style }))
      }
    }
}

// It doesn't matter in what order she learned the facts, or how often.
pub proof fn same_facts_same_reply(
  reply: Reply,
  twin: Twin,
  known: [Answer],
  topic: Topic,
  mood: Mood,
) {
  require every fact: Answer { twin.knows.has(fact) == known.has(fact) }
  require follows_from(reply, twin.knows, twin.habit, topic, mood)

  claim follows_from(reply, known, twin.habit, topic, mood)
}

// She never has to dodge an excuse, since it takes no side.
pub proof fn excuse_is_known_or_usual(
  reply: Reply,
  known: [Answer],
  habit: Habit,
  topic: Topic,
  mood: Mood,
) {
  require topic is :excuse(_) and follows_from(reply, known, habit, topic, mood)

  claim if known.any(fact => fact.topic == topic) {
    known.has(reply.answer)
  } else {
    reply.answer.style == habit.style_for(mood)
  }
}

spec fn steps_round_menu(from: Style, to: Style) -> Int { (Int(to) - Int(from) + 3) % 3 }

// She gives an answer that she knows, or else follows her habit as far as what she knows allows.
pub fn Twin.reply(self, topic: Topic, mood: Mood) -> Reply {
  claim follows_from(result, @knows, @habit, topic, mood)

  if @knows.first_where(fact => fact.topic == topic) is some(known) {
    return Reply { answer: known, reason: :knew }
  }

  first = Answer { topic, style: @habit.style_for(mood) }
  if @is_safe(first) { return Reply { answer: first, reason: :habit } }

  // One of a topic's three answers lets nothing slip, so if two are unsafe, the third is safe.
  second = next_style(first)
  Reply { answer: if @is_safe(second) { second } else { next_style(second) }, reason: :dodged }
}

fn Twin.is_safe(self, answer: Answer) -> Bool { @knows.all(fact => not conflict(fact, answer)) }

fn next_style(answer: Answer) -> Answer {
  style: Style = match answer.style {
    :grand => :cosy
    :cosy => :gloomy
    :gloomy => :grand
  }

  Answer { ..answer, style }
}
