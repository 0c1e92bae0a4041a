import ./samples

fn meant(names: Str, phrase: Str) -> List<Size> {
  samples.directory_of(names).read(words.split(phrase))?.subject.people else []
}

const ortegas = "Dr Ana and Mr Luis Ortega plus two kids"

test "finds people by their names, titles and labels" {
  expect meant("Ana and Luis Ortega", "luis fish") == [1]
  expect meant("Mr and Mrs Hill", "Mrs. Hill") == [1]
  expect meant("Mr and Mrs Hill", "Mr & Mrs Hill") == [0, 1]
  expect meant("Mary Jane Hill and José Ruiz", "Jose, and Mary") == [1, 0]
  expect meant("Ana Ruiz and Ana Hill", "Ana Hill") == [1]
  expect meant(ortegas, "Seat 3") == [3]
}

test "finds groups" {
  expect meant(ortegas, "the kids") == [2, 3]
  expect meant(ortegas, "adults") == [0, 1]
  expect meant(ortegas, "everyone") == [0, 1, 2, 3]
  expect meant("Sue Hill +1", "her guest") == [1]
}

test "words that could mean several people mean nobody" {
  expect meant("Ana Ruiz and Ana Hill", "Ana") == []
  expect meant(ortegas, "child") == []
  expect meant(ortegas, "both") == []
  expect meant("Ana, Luis and Mia Ortega and a baby", "kids") == []
  expect meant("Sue and Tom Hill and guest", "husband") == []
}
