// The summary that ends the story: the sides that its answers take on each matter.
import ./page { Page, in_a_list }
import ./race { Race }
import ./talk { Answer, Matter, Stance }

// One side of a matter, and the answers that take it.
pub data Side { stance: Stance, answers: List<Answer> }

// What has been let slip about one matter.
pub data Slip { matter: Matter, sides: List<Side>, is_explained: Bool }

spec fn was_given(race: Race, answer: Answer) -> Bool {
  race.exchanges.any(exchange => exchange.said.answer == answer)
}

// Only the listed answers count, since the side that another takes could give it away.
pub fn sum_up(race: Race, listed: [Answer]) -> List<Slip> {
  // Each side is taken by listed answers that were really given.
  claim every slip in result {
    every side in slip.sides {
      not side.answers.is_empty()
        and side.answers.all(
          answer => answer.stance() == side.stance
            and listed.has(answer)
            and was_given(race, answer)
        )
    }
  }

  // No side that such an answer takes is left out.
  claim every answer in listed {
    if was_given(race, answer) and answer.stance() is some(stance) {
      result.any(slip => slip.sides.any(side => side.stance == stance))
    }
  }

  // A slip is about one matter, and calls that explained just when he has accepted an excuse for
  // it.
  claim every slip in result {
    slip.sides.all(side => side.stance == :yes(slip.matter) or side.stance == :no(slip.matter))
      and slip.is_explained == race.hare.explained.has(:matter(slip.matter))
  }

  answers = race.hare.heard
    .map(said => said.answer)
    .filter(answer => listed.has(answer) and answer.stance() is not none)
  var slips = List<Slip>()
  for at, matter in Matter.all {
    invariant every answer in answers {
      if answer.stance() is some(stance) and Int(stance.matter()) < at {
        slips.any(slip => slip.sides.any(side => side.stance == stance))
      }
    }

    sides = sides_taken(matter, answers)
    if sides.is_empty() { continue }
    slips.push(Slip { matter, sides, is_explained: race.hare.explained.has(:matter(matter)) })
  }

  slips
}

// The sides that the answers take on a matter, with the one that they take first coming first.
fn sides_taken(matter: Matter, answers: [Answer]) -> List<Side> {
  // The proof of `sum_up` needs these two.
  claim every side in result {
    side.stance.matter() == matter
      and not side.answers.is_empty()
      and side.answers.all(answer => answers.has(answer) and answer.stance() == side.stance)
  }

  claim every answer in answers {
    if answer.stance() is some(stance) and stance.matter() == matter {
      result.any(side => side.stance == stance)
    }
  }

  var sides = List<Side>()
  for answer in answers {
    stance = answer.stance() else continue
    if stance.matter() == matter and sides.all(side => side.stance != stance) {
      sides.push(Side { stance, answers: answers.filter(other => other.stance() == stance) })
    }
  }

  sides
}

pub fn show(edit page: Page, slips: [Slip]) {
  // It prints each of the slips, and no other.
  claim before show_slip(_, slip) { slips.has(slip) }
  claim every slip in slips { show_slip(slip: slip) called }

  page.paragraph(
    if slips.is_empty() { "You've let nothing slip." } else { "What you've let slip:" }
  )
  for slip in slips { show_slip(edit page, slip) }
}

fn show_slip(edit page: Page, slip: Slip) {
  clauses = slip.sides.map(side => "{side.stance.words()} ({in_a_list(subjects(side.answers))})")
  sentence = capitalized(clauses.join(", and "))
  page.list_item(
    if slip.is_explained { "{sentence}. That's been explained." } else { "{sentence}." }
  )
}

// What the answers were about, each once.
fn subjects(answers: [Answer]) -> List<Text> {
  var found = List<Text>()
  for answer in answers { found.push_unique(answer.topic.subject()) }
  found
}

fn capitalized(text: Str) -> Text { text[..1].upper_ascii() + text[1..] }
