const name = Answer { topic: :surname, style: :grand }
const age = Answer { topic: :age, style: :cosy }
const job = Answer { topic: :job, style: :gloomy }

test "an answer is chosen by number or by style" {
  expect parse_style(each("1", "grand")) == :grand
  expect parse_style(each("3", "gloomy")) == :gloomy
  expect parse_style(each("", "0", "4", "-1", "1 2", "g")) is none
}

test "facts are chosen by number" {
  expect parse_facts(each("1 3", "1,3", "1, 3", "13"), [name, age, job]) == [name, job]
  expect parse_facts(each("none", "0"), [name, age, job])?.size == 0
  expect parse_facts(each("", ",", "4", "1 1", "10", "-1", "1 x", "é"), [name, age, job]) is none
}
