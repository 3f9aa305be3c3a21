// The burrow between the two ends. A message to the twin and her reply share one limit.
import ./talk { Answer }

pub type Limit = Int where it >= 1

pub type Direction = to_twin | from_twin

pub data Message { direction: Direction, facts: List<Answer> }

pub data TooManyFacts {}

pub type Burrow {
  pub readonly limit: Limit,
  pub readonly messages: List<Message> = [],
  pub readonly room_for_reply: Int = 0,
}
  // No message carries more facts than the limit.
  claim every message in @messages { message.facts.size <= @limit }
  claim 0 <= @room_for_reply <= @limit

pub fn Burrow.new(limit: Limit) -> Burrow { Burrow { limit } }

// A message that's too long is refused whole, so that the player chooses what to leave out.
pub fn Burrow.send(edit self, facts: [Answer]) {
  claim fails == (facts.size > @limit)
  claim if fails { identical(self, old self) }
  claim if succeeds {
    @messages == old @messages + [Message { direction: :to_twin, facts }]
      and @room_for_reply == @limit - facts.size
  }

  if facts.size > @limit { fail TooManyFacts {} }
  @messages.push(Message { direction: :to_twin, facts })
  @room_for_reply = @limit - facts.size
}

// Carries back as many of the twin's facts as there's room for, and returns those.
pub fn Burrow.reply(edit self, offered: [Answer]) -> List<Answer> {
  claim result == offered[..min(offered.size, old @room_for_reply)]
  claim @messages == old @messages + [Message { direction: :from_twin, facts: result }]

  facts = copy offered[..min(offered.size, @room_for_reply)]
  @messages.push(Message { direction: :from_twin, facts })
  @room_for_reply = 0
  facts
}

// Every fact that has gone one way.
pub fn Burrow.carried(self, direction: Direction) -> List<Answer> {
  @messages.filter(message => message.direction == direction).flat_map(message => message.facts)
}

pub fn Burrow.has_carried(self, direction: Direction, fact: Answer) -> Bool {
  @messages.any(message => message.direction == direction and message.facts.has(fact))
}
