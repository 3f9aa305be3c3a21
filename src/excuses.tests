import ./playthrough { all_answers, all_issues }

test "each question and matter has three excuses of its own, each with its own retort" {
  excuses = all_issues().flat_map(issue => Style.all.map(style => entry(issue, style)))
  expect excuses.size == 75

  lines = all_answers().map(answer => "{answer.line()}")
  for excuse in excuses {
    expect lines.count(line => line.contains(excuse.line) or excuse.line.contains(line)) == 1
    expect excuses.count(other => other.retort == excuse.retort) == 1
  }
}
