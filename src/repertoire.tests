fn all_entries() -> List<Entry> {
  SmallTalk.all.flat_map(topic => Style.all.map(style => entry(topic, style)))
}

fn none_is_part_of_another(texts: [Str]) -> Bool {
  texts.all(text => texts.count(other => other.contains(text)) == 1)
}

test "no two answers, hints, questions or subjects can be taken for each other" {
  entries = all_entries()
  expect none_is_part_of_another(entries.map(each_entry => each_entry.line))
  expect none_is_part_of_another(entries.map(each_entry => each_entry.hint))
  expect none_is_part_of_another(SmallTalk.all.map(topic => topic.question))
  expect none_is_part_of_another(SmallTalk.all.map(topic => topic.subject))
}

// How a reader gets from a hint to its answer: a word of the hint, and the word that it recalls.
const associations: List<(Text, Text)> = [
  ("bow", "Sir"),
  ("stew", "Dumpling"),
  ("wardrobe", "Mildew"),
  ("staff", "beetles"),
  ("smiling", "face"),
  ("rest of him", "other half"),
  ("ticket", "opera"),
  ("spout", "tea cosy"),
  ("bath empties", "drain"),
  ("west side", "east wing"),
  ("left one", "slipper"),
  ("autumn", "November"),
  ("furrow", "ground"),
  ("tortoise", "Naps"),
  ("shoulder", "behind me"),
  ("spots", "cheetah"),
  ("digestive", "biscuit"),
  ("grass box", "lawnmower"),
  ("sculptor", "statue"),
  ("rubber duck", "Bath"),
  ("diary", "Tuesday"),
  ("knighthood", "Queen"),
  ("snore", "bedtime"),
  ("turnover", "roads"),
  ("all fields", "Four hundred"),
  ("candle", "cake"),
  ("worn out", "mileage"),
  ("long nail", "portrait"),
  ("a table", "supper"),
  ("Granite", "headstone"),
  ("bird", "swan"),
  ("custard", "trifle"),
  ("dressing table", "hairbrush"),
  ("pin it", "medal"),
  ("cardigan", "button"),
  ("limping", "hare's foot"),
  ("tailor", "made to measure"),
  ("two trips", "Carrying"),
  ("receipt", "last owner"),
  ("how you end", "memoirs"),
  ("licking", "taste"),
  ("roundabout", "Highway Code"),
  ("moor", "yacht"),
  ("wool", "knitted"),
  ("cows", "cattle"),
  ("death duties", "inherited"),
  ("sheep", "counts"),
  ("rains", "painted"),
  ("waltz", "ball"),
  ("lemon", "pancake"),
  ("weed", "pond"),
  ("evenings", "Moon"),
  ("itching", "flea"),
  ("tree", "conker"),
  ("classics", "Latin"),
  ("upholstery", "Cushions"),
  ("three letters", "Both W"),
  ("bishops", "Checkmate"),
  ("helping", "Seconds"),
  ("pain", "'Ow.'"),
]

test "a hint leads to its own answer, and to neither of the others on the menu" {
  (topic, hinted) = (each(SmallTalk.all), each(Style.all))
  recalled = associations.filter(((cue, _)) => entry(topic, hinted).hint.contains(cue))
  fitting =
    Style.all.filter(style => recalled.any(((_, word)) => entry(topic, style).line.contains(word)))
  expect fitting == [hinted]
}
