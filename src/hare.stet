// The hare's memory and his suspicions. He takes both ends of the field for one hedgehog.
import ./talk { Answer, conflict }

// He is sure that he's being tricked once he has this many doubts.
pub const doubts_to_be_sure = 3

// The player waits at the top of the field, and the twin at the bottom.
pub type End = top | bottom

pub data Remembered { lap: Int, end: End, answer: Answer }

// The two answers that he quotes.
pub data Doubt { earlier: Remembered, later: Remembered }

pub type Hare { pub readonly heard: List<Remembered> = [], pub readonly doubts: List<Doubt> = [] }
  // Every doubt is over two answers that he really heard, and that really conflict.
  claim every doubt in @doubts {
    @heard.has(doubt.earlier)
      and @heard.has(doubt.later)
      and conflict(doubt.earlier.answer, doubt.later.answer)
  }

pub fn Hare.new() -> Hare { Hare {} }

pub fn Hare.is_sure(self) -> Bool { @doubts.size >= doubts_to_be_sure }

// Returns the doubt that this answer raises, if any. Repeating an answer never raises one, or a
// hedgehog could be asked a question that has no safe answer.
pub fn Hare.listen(edit self, said: Remembered) -> Doubt? {
  claim @heard == old @heard + [said]
  claim @doubts == if result is some(doubt) { old @doubts + [doubt] } else { old @doubts }
  claim if result is some(doubt) { doubt.later == said and (old @heard).has(doubt.earlier) }

  // He misses nothing: a new answer raises a doubt exactly when it conflicts with an earlier one.
  claim (result is not none)
    == ((old @heard).all(past => past.answer != said.answer)
      and (old @heard).any(past => conflict(past.answer, said.answer)))

  // He quotes the latest answer that conflicts, so none that he heard after that one does.
  claim if result is some(doubt) {
    any at, quoted in old @heard {
      quoted == doubt.earlier
        and (old @heard)[at + 1..].all(past => not conflict(past.answer, said.answer))
    }
  }

  raised = @doubt_over(said)
  @heard.push(said)
  if raised is some(doubt) { @doubts.push(doubt) }
  raised
}

fn Hare.doubt_over(self, said: Remembered) -> Doubt? {
  if @heard.any(past => past.answer == said.answer) { return none }
  earlier = try @heard.last_where(past => conflict(past.answer, said.answer))
  Doubt { earlier, later: said }
}
