// The hare's memory and his suspicions. He takes both ends of the field for one hedgehog.
import ./talk { Answer, Issue, conflict, dispute }

// He is sure that he's being tricked once this many doubts stand.
pub const doubts_to_be_sure = 3

// The player waits at the top of the field, and the twin at the bottom.
pub type End = top | bottom

pub data Remembered { lap: Int, end: End, answer: Answer }

// The two answers that he quotes, and what they disagree on.
pub data Doubt { earlier: Remembered, later: Remembered, issue: Issue }

// Whether it's the doubt that comes of a failed bluff.
pub fn Doubt.is_over_excuses(self) -> Bool { @later.answer.is_excuse() }

// He drops every doubt about an issue, and says how many others still stand.
pub data Retraction { issue: Issue, doubts_left: Int }

pub type Hare {
  pub readonly heard: List<Remembered> = [],
  // Every doubt that he has raised, even if he has dropped it since.
  pub readonly doubts: List<Doubt> = [],
  pub readonly explained: List<Issue> = [],
}
  // Every doubt is over two answers that he really heard, and that really conflict.
  claim every doubt in @doubts {
    @heard.has(doubt.earlier)
      and @heard.has(doubt.later)
      and conflict(doubt.earlier.answer, doubt.later.answer)
      and dispute(doubt.earlier.answer, doubt.later.answer) == doubt.issue
  }

  // Nothing is explained until he has had the same excuse for it at both ends.
  claim every issue in @explained { has_matching_excuses(@heard, issue) }

pub spec fn has_matching_excuses(heard: [Remembered], issue: Issue) -> Bool {
  heard.any(
    mine => mine.end == :top
      and mine.answer.topic == :excuse(issue)
      and heard.any(hers => hers.end == :bottom and hers.answer == mine.answer)
  )
}

pub fn Hare.new() -> Hare { Hare {} }

// The doubts that he hasn't dropped, in the order that he raised them.
pub fn Hare.standing(self) -> List<Doubt> {
  // No doubt is dropped without the same excuse for it from both ends, and none is made up.
  claim every doubt in @doubts {
    result.has(doubt) or has_matching_excuses(@heard, doubt.issue)
  }

  claim every doubt in result { @doubts.has(doubt) and not @explained.has(doubt.issue) }
  claim if @heard.all(said => not said.answer.is_excuse()) { result == @doubts }

  @doubts.filter(doubt => not @explained.has(doubt.issue))
}

pub fn Hare.is_sure(self) -> Bool { @standing().size >= doubts_to_be_sure }

spec fn is_suspicious(a: Answer, b: Answer, explained: [Issue]) -> Bool {
  conflict(a, b) and explained.all(issue => dispute(a, b) != issue)
}

// Returns the doubt that this answer raises, if any. Repeating an answer never raises one, or a
// hedgehog could be asked a question that has no safe answer.
pub fn Hare.listen(edit self, said: Remembered) -> Doubt? {
  claim @heard == old @heard + [said] and @explained == old @explained
  claim @doubts == if result is some(doubt) { old @doubts + [doubt] } else { old @doubts }
  claim if result is some(doubt) { doubt.later == said and (old @heard).has(doubt.earlier) }

  // He misses nothing: a new answer raises a doubt exactly when it conflicts with an earlier one,
  // over something that hasn't been explained.
  claim (result is not none)
    == ((old @heard).all(past => past.answer != said.answer)
      and (old @heard).any(past => is_suspicious(past.answer, said.answer, @explained)))

  // He quotes the latest such answer, so he has heard none since that one.
  claim if result is some(doubt) {
    any at, quoted in old @heard {
      quoted == doubt.earlier
        and is_suspicious(quoted.answer, said.answer, @explained)
        and (old @heard)[at + 1..].all(
          past => not is_suspicious(past.answer, said.answer, @explained)
        )
    }
  }

  raised = @doubt_over(said)
  @heard.push(said)
  if raised is some(doubt) { @doubts.push(doubt) }
  raised
}

fn Hare.doubt_over(self, said: Remembered) -> Doubt? {
  if @heard.any(past => past.answer == said.answer) { return none }
  earlier = try @heard.last_where(
    past => dispute(past.answer, said.answer) is some(issue) and not @explained.has(issue)
  )
  Doubt { earlier, later: said, issue: try dispute(earlier.answer, said.answer) }
}

// Drops every doubt about the issue, if he has had the same excuse for it at both ends.
pub fn Hare.relent(edit self, issue: Issue) -> Retraction? {
  claim @heard == old @heard and @doubts == old @doubts
  claim (result is not none) == has_matching_excuses(@heard, issue)
  claim @explained == if result is none { old @explained } else { old @explained + [issue] }
  claim if result is some(retraction) {
    retraction.issue == issue and retraction.doubts_left == @standing().size
  }

  is_backed_up = @heard.any(
    said => said.end == :top
      and said.answer.topic == :excuse(issue)
      and @heard.any(other => other.end == :bottom and other.answer == said.answer)
  )
  if not is_backed_up { return none }
  @explained.push(issue)
  Retraction { issue, doubts_left: @standing().size }
}
