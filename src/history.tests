import ./samples

fn History.reaching(self, dialect: Size, word: Size) -> List<Text> {
  @dialects[dialect].changes_for(word).map(change => "{change.century}: {change.name}")
}

fn started() -> History {
  var history = History.new(samples.phonology(), "Old")
  history.add_word(0, "water", ["p", "a"])
  _ = history.begin_century(1)
  history
}

test "a borrowed word misses the changes before it, even in its own century" {
  var history = started()
  history.add_change(0, samples.change("p > b"))
  history.add_word(0, "salt", ["p", "i"])
  history.add_change(0, samples.change("i > e"))
  expect history.reaching(0, 0) == ["1: p > b", "1: i > e"]
  expect history.reaching(0, 1) == ["1: i > e"]
  expect history.dialects[0].changes_in(1, 1).map(change => change.name) == ["i > e"]
}

test "dialects share what came before their split, and nothing after it" {
  var history = started()
  history.add_change(0, samples.change("p > b"))
  expect history.begin_century(2)
  history.split(0, "New")
  history.add_change(0, samples.change("a > e", 2))
  history.add_change(1, samples.change("a > i", 2, "New"))
  history.add_word(1, "salt", ["p", "i"])
  expect history.reaching(0, 0) == ["1: p > b", "2: a > e"]
  expect history.reaching(1, 0) == ["1: p > b", "2: a > i"]
  expect history.dialects.map(dialect => dialect.words.size) == [1, 2]
}

test "a dialect's past goes by its ancestors' names" {
  var history = started()
  history.split(0, "Middle")
  expect history.begin_century(5)
  history.split(1, "New")
  dialect = history.dialects[2]
  expect dialect.words[0].first_dialect == "Old"
  expect dialect.name_in(each(1, 4)) == "Middle"
  expect dialect.name_in(5) == "New"
}

test "time only goes forward" {
  var history = started()
  expect not history.begin_century(each(1, 0, -3))
}
