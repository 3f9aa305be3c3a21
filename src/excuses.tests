import ./talk { Answer, Matter, Topic }

fn all_excuses() -> List<Excuse> {
  issues =
    Topic.all.map(topic => Issue.question(topic)) + Matter.all.map(matter => Issue.matter(matter))
  issues.flat_map(issue => Style.all.map(style => entry(issue, style)))
}

test "each question and matter has three excuses of its own, each with its own retort" {
  excuses = all_excuses()
  expect excuses.size == 75

  answers = Topic.all.flat_map(topic => Style.all.map(style => Answer { topic, style }))
  lines = excuses.map(excuse => excuse.line) + answers.map(answer => answer.line())
  for line in lines { expect lines.count(other => other.contains(line)) == 1 }
  for excuse in excuses {
    expect excuses.count(other => other.retort == excuse.retort) == 1
  }
}
