// The summary that ends the story, as the player reads it.
import ./burrow { Limit }
import ./page { expect_item_layout }
import ./playthrough { all_answers }
import ./scripted { game_after, play }

// The story's last paragraph.
fn summary_after(seed: Int, lines: Str, limit: Limit = 2) -> List<Text> {
  var game = game_after(seed, lines, limit)
  game.respond("story").lines.split_where(line => line.is_empty())[2]
}

const warning = "Bramble may have let something slip in an answer that isn't listed here."

test "with nothing to list, one line takes the heading's place, and lap 1 has no warning" {
  expect summary_after(7, each("", "3, 3, 3")) == ["You've let nothing slip."]
}

test "matters come in their own order, and an answer that he yawned at counts" {
  expect summary_after(7, "2, 2") == [
    "What you've let slip:",
    "  You have a wife (your spines).",
    "  You have siblings (your coach).",
  ]
}

test "both sides of a matter share a line, and the one that was taken first comes first" {
  expect summary_after(7, "2, 1") == [
    "What you've let slip:",
    "  You have siblings (your coach), and you're an only child (your spines).",
  ]
}

// This reaches lap 3 with a doubt about marriage. Both have named the big sister as their coach.
const start = "2, 2, 2, none"

fn with_marriage(lines: [Text]) -> List<Text> {
  before: List<Text> = ["What you've let slip:", "  You can't read (your book)."]
  after: List<Text> = ["  You have siblings (your coach).", warning]
  before + lines + after
}

const as_at_start: List<Text> =
  with_marriage(["  You have a wife (your spines), and you have never married (last night)."])

test "her answers count, and one that both gave counts once, even while excuses are on offer" {
  expect summary_after(7, start + each("", ", bluff")) == as_at_start
}

// Both lines wrap, and go on with a deeper indent so that they don't look like another matter.
test "a matter is explained once he has accepted the excuse, and not before" {
  at_burrow = "{start}, bluff, 1, 1, 2, 1, 2, 1"
  expect summary_after(7, at_burrow) == with_marriage([
    "  You have a wife (your spines and your breakfast), and you have never married",
    "    (last night).",
  ])
  expect summary_after(7, "{at_burrow}, 2, 2, 1, 1, 1, 2") == with_marriage([
    "  You have a wife (your spines, your breakfast and the prize money), and you",
    "    have never married (last night). That's been explained.",
  ])
}

test "an excuse that failed explains nothing" {
  expect summary_after(7, "{start}, bluff, 2, 1, 2, 1, 1, 1, none") == as_at_start
}

test "an excuse for a question doesn't explain a matter" {
  expect summary_after(7, "3, 3, 2, 1, 1, 1, bluff, 2, 1, 1, 1, 4") == [
    "What you've let slip:",
    "  You can't read (your book), and you can read (your book).",
    "  You have never married (last night).",
    warning,
  ]
}

// With seed 7 she has let two things slip by lap 3, and with seed 2 she has let nothing slip.
test "her unlisted answers don't count, and from lap 3 the story warns of them whatever she said" {
  expect summary_after(each(7, 2), "3, 3, 3, 1 3") == ["You've let nothing slip.", warning]
}

// On lap 2 she says that she has never married, and then that she can't read.
test "an answer of hers counts once it has been sent, quoted or given by the player" {
  expect summary_after(7, "3, 3, 3, 1")[1..] == ["  You can't read (your book).", warning]
  expect summary_after(7, "3, 3, 3, 1 3, {each(1, 2)}")[1..]
    == ["  You have never married (last night).", warning]
}

test "her side comes first if she took it first, though the story lists the player's first" {
  expect summary_after(7, "3, 3, 3, 1 3, 2, 2, 1, 2")[2..]
    == ["  You have never married (last night), and you have a wife (your breakfast).", warning]
}

test "the warning is there even when she has sent back both of her inventions" {
  expect summary_after(7, "3, 3, 3, 1 3", limit: 5) == [
    "What you've let slip:",
    "  You can't read (your book).",
    "  You have never married (last night).",
    warning,
  ]
}

test "the summary leaves out a slip that he has only hinted at, though it can lose the race" {
  lines = "3, 1, 2, 1 2, 1, 1"
  expect summary_after(-15136, lines) == [
    "What you've let slip:",
    "  You've been abroad (your coach), and you've never been abroad (your holiday).",
    warning,
  ]

  var game = game_after(-15136, lines)
  page = play(edit game, "2")
  expect page.contains("horse trough") and page.contains("=== FOUND OUT ===")
}

test "a matter's first line may fill all 79 columns" {
  expect summary_after(7239, "2, 2, bluff, 3, 2, 4 2") == [
    "What you've let slip:",
    "  You can swim (your holiday).",
    "  You can't read (your book), and you can read (your job and your book). That's",
    "    been explained.",
    warning,
  ]
}

// Every way to choose one or more of the answers, in every order.
fn arrangements(answers: [Answer]) -> List<List<Answer>> {
  var all = List<List<Answer>>()
  for first in answers {
    all.push([first])
    for rest in arrangements(answers.filter(answer => answer != first)) { all.push([first] + rest) }
  }

  all
}

test "whatever a matter's answers, just its first line is outdented, and each line is full" {
  matter = each(Matter.all)
  is_explained = each(false, true)
  slips = all_answers().filter(answer => not sides_taken(matter, [answer]).is_empty())
  for answers in arrangements(slips) {
    var page = Page.new()
    show_slip(edit page, Slip { matter, sides: sides_taken(matter, answers), is_explained })
    expect_item_layout(page.lines)
  }
}
