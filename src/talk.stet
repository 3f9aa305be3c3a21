// What the hare can ask, what a hedgehog can answer, and which answers can't both be true.
import ./excuses
import ./repertoire

// Each question is worded so that only one answer to it can be true.
pub table SmallTalk | subject: Str      | question: Str {
  surname           | "your name"       | "What is your name?"
  breakfast         | "your breakfast"  | "What was the first thing you ate today?"
  birthplace        | "your birthplace" | "Where were you born?"
  home              | "your home"       | "Where do you live?"
  secret            | "your secret"     | "What is the one secret of your speed?"
  coach             | "your coach"      | "Who was your first coach?"
  fear              | "your worst fear" | "What is your worst fear?"
  job               | "your job"        | "What is your main line of work?"
  age               | "your age"        | "How old are you?"
  prize             | "the prize money" | "What will you spend the prize money on?"
  best_day          | "your best day"   | "What was the best day of your life?"
  treasure          | "your treasure"   | "What is your most treasured possession?"
  legs              | "your legs"       | "What made your legs so crooked?"
  book              | "your book"       | "What is your favourite book?"
  holiday           | "your holiday"    | "Where did you spend your last holiday?"
  spines            | "your spines"     | "Exactly how many spines have you got?"
  midnight          | "last night"      | "Where were you at midnight last night?"
  friend            | "your friend"     | "Who is your best friend?"
  motto             | "your motto"      | "What is your family motto?"
  first_word        | "your first word" | "What was your first word?"
}

// What an answer is about. An excuse is an answer too, to the question of what explains a doubt.
pub type Topic = chat(SmallTalk) | excuse(Issue)

pub fn Topic.subject(self) -> Text {
  match self {
    :chat(chat) => chat.subject
    :excuse(issue) => "your excuse for {issue.subject()}"
  }
}

pub fn Topic.question(self) -> Str {
  if self is :chat(chat) { chat.question } else { "What is your excuse?" }
}

// Every topic has one answer in each style.
pub type Style = grand | cosy | gloomy

pub data Answer { topic: Topic, style: Style }

// Things that answers on several topics let slip.
pub table Matter | subject: Str   | yes: Str             | no: Str {
  swimming       | "swimming"     | "you can swim"       | "you can't swim"
  reading        | "reading"      | "you can read"       | "you can't read"
  marriage       | "marriage"     | "you have a wife"    | "you have never married"
  family         | "siblings"     | "you have siblings"  | "you're an only child"
  travel         | "going abroad" | "you've been abroad" | "you've never been abroad"
}

// What a doubt is about, and so what an excuse is for.
pub type Issue = question(SmallTalk) | matter(Matter)

pub fn Issue.subject(self) -> Str {
  match self {
    :question(chat) => chat.subject
    :matter(matter) => matter.subject
  }
}

pub type Stance = yes(Matter) | no(Matter)

pub fn Stance.matter(self) -> Matter {
  match self {
    :yes(matter) | :no(matter) => matter
  }
}

// How the hare puts it.
pub fn Stance.words(self) -> Str {
  match self {
    :yes(matter) => matter.yes
    :no(matter) => matter.no
  }
}

pub fn Answer.is_excuse(self) -> Bool { @topic is :excuse(_) }

pub fn Answer.line(self) -> Str {
  match @topic {
    :chat(chat) => repertoire.entry(chat, @style).line
    :excuse(issue) => excuses.entry(issue, @style).line
  }
}

pub fn Answer.retort(self) -> Str {
  match @topic {
    :chat(chat) => repertoire.entry(chat, @style).retort
    :excuse(issue) => excuses.entry(issue, @style).retort
  }
}

pub fn Answer.hint(self) -> Str {
  :chat(chat) = @topic else panic("he never hints at an excuse")
  repertoire.entry(chat, @style).hint
}

// An excuse takes no side.
pub fn Answer.stance(self) -> Stance? {
  if @topic is :chat(chat) { repertoire.entry(chat, @style).stance } else { none }
}

// Whether the two answers can't both be true of one hedgehog.
pub fn conflict(a: Answer, b: Answer) -> Bool {
  // They're two answers to one question, or they take opposite sides on one matter.
  claim result
    == ((a.topic == b.topic and a.style != b.style)
      or Matter.all.any(matter => denies(a, b, matter) or denies(b, a, matter)))

  if a.topic == b.topic { return a.style != b.style }
  match (a.stance(), b.stance()) {
    (some(:yes(one)), some(:no(other))) | (some(:no(one)), some(:yes(other))) => one == other
    else => false
  }
}

// What the two answers disagree on, if they conflict.
pub fn dispute(a: Answer, b: Answer) -> Issue? {
  claim (result is not none) == conflict(a, b)

  // It's a question if both answer it, whatever else they disagree on, and otherwise a matter.
  claim if result is some(issue) {
    if a.topic == b.topic {
      a.topic == :excuse(issue) or (issue is :question(chat) and a.topic == :chat(chat))
    } else {
      issue is :matter(matter) and (denies(a, b, matter) or denies(b, a, matter))
    }
  }

  if not conflict(a, b) { return none }
  match a.topic {
    :excuse(issue) => issue
    :chat(chat) if a.topic == b.topic => :question(chat)
    :chat(_) => :matter((try a.stance()).matter())
  }
}

spec fn denies(denial: Answer, assertion: Answer, matter: Matter) -> Bool {
  denial.stance() == :no(matter) and assertion.stance() == :yes(matter)
}

pub proof fn conflict_is_mutual(a: Answer, b: Answer) {
  claim conflict(a, b) == conflict(b, a)
  claim not conflict(a, a)
}

// Nobody is doubted for saying different things about different subjects, or for agreeing.
pub proof fn unrelated_answers_never_conflict(a: Answer, b: Answer) {
  require a.topic != b.topic

  claim if a.stance() is none or a.stance() == b.stance() { not conflict(a, b) }
  claim if conflict(a, b) {
    Matter.all.any(
      matter => [a, b].all(
        answer => answer.stance() == :yes(matter) or answer.stance() == :no(matter)
      )
    )
  }
}

// An excuse conflicts only with a different excuse for the same thing.
pub proof fn excuses_conflict_only_with_each_other(excuse: Answer, other: Answer) {
  require excuse.is_excuse()

  claim conflict(excuse, other) == (other.topic == excuse.topic and other != excuse)
}

// Nobody can be cornered on a new topic, since each has an answer that lets nothing slip.
claim every topic: Topic {
  Style.all.any(style => Answer { topic, style }.stance() is none)
}
