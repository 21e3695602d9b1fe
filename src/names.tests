test "only whole words that every name shares are left out" {
  expect without_shared_words(["km 10 a rail", "km 11 a rail"]) == ["10", "11"]
  expect without_shared_words(["Up km 1 x", "Up km 2 x", "Up ch 3 y"])
    == ["km 1 x", "km 2 x", "ch 3 y"]
  expect without_shared_words(["1 Up Main a", "2 Up Main b"]) == ["1 Up Main a", "2 Up Main b"]
}

test "the whole of a name is never left out" {
  expect without_shared_words(["Up Main", "Up Main 2"]) == ["Main", "Main 2"]
  expect without_shared_words(["left rail", "2 left rail"]) == ["left", "2 left"]
  expect without_shared_words(["Up rail", "Up 2 rail"]) == ["rail", "2 rail"]
  expect without_shared_words(["Up Main"]) == ["Main"]
}

type Word = up | main | rail
type Words = List<Word> where 1 <= it.size <= 5

test "names that differ still do, and none is blank" (drawn: List<Words>) {
  names = drawn.first_items(3).map(words => words.map(word => word.name).join(" "))
  short = without_shared_words(names)
  expect Set.of(short).size == Set.of(names).size
  for at, name in names { expect not short[at].is_empty() and name.contains(short[at]) }
}
