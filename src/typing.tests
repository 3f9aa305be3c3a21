const name = Answer { topic: :chat(:surname), style: :grand }
const age = Answer { topic: :chat(:age), style: :cosy }
const job = Answer { topic: :chat(:job), style: :gloomy }

test "an answer is chosen by number or by style" {
  expect parse_style(each("1", "grand")) == :grand
  expect parse_style(each("3", "gloomy")) == :gloomy
  expect parse_style(each("", "0", "4", "-1", "1 2", "g")) is none
}

test "facts are chosen by number" {
  expect parse_facts(each("1 3", "1,3", "1, 3", "13"), [name, age, job]) == [name, job]
  expect parse_facts("none", [name, age, job])?.size == 0
  expect parse_facts(each("", ",", "0", "4", "1 1", "10", "-1", "1 x", "é"), [name, age, job])
    is none
}

test "of all the short lines, only those that name a choice are taken for one" {
  keys = ["", "0", "1", "2", "3", "4", " ", ",", "x"]
  line = "{each(keys)}{each(keys)}{each(keys)}".trim()
  styles = Map.of_pairs([("1", Style.grand), ("2", Style.cosy), ("3", Style.gloomy)])
  expect parse_style(line) == styles.get(line)

  offered = [name, age, job]
  digits = line.replace(" ", "").replace(",", "")
  is_choice =
    not digits.is_empty() and ["1", "2", "3"].count(digit => digits.contains(digit)) == digits.size
  if is_choice {
    expect parse_facts(line, offered) == digits.bytes.map(digit => offered[digit - '1'])
  } else {
    expect parse_facts(line, offered) is none
  }
}
