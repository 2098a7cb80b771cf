import ./markup

fn is_same_member(a: Str, b: Str) -> Bool { member_key(a, true) == member_key(b, true) }

test "with a roll, what's in round brackets is ignored" {
  name = each(
    "ann lee (7:45)",
    "Ann Lee(chair)",
    "(Dr) Ann (Annie) Lee ()",
    "Ann (chair (acting) [2027]) Lee",
    "Ann Lee（主席）",
  )
  expect is_same_member(name, "Ann Lee (chair)") and is_same_member(name, "Ann Lee")
  expect member_key(name, has_roll: false) != member_key("Ann Lee", has_roll: false)
}

test "other brackets, and round ones with no partner, are part of a name" {
  expect not is_same_member(each("Ann [chair]", "Ann (x] Lee", "Ann )x(", "Ann [x)"), "Ann")
}

expect is_same_member("Pat O’Neill (chair)", "PAT O'NEILL")

table Space | text: Str {
  nothing   | ""
  plain     | " "
  several   | " \t "
  no_break  | "\u{a0}"
  thin      | "\u{2009}"
  wide      | "\u{3000}"
}

test "spaces never tell two names apart, though a letter does" (
  spaces: [Space; 16],
  has_roll: Bool,
) {
  name =
    each("J.R.Lee", "山田太郎", "deLaCruz(chair)", "O’Neill-Ruiz", "ΝίκοςΠαπάς", "Rene\u{301}e")
  var spaced = ""
  for at, c in name.char_list() { spaced.add("{spaces[at].text}{c}") }
  expect member_key(spaced, has_roll) == member_key(name, has_roll)
  expect member_key("A{spaced}", has_roll) != member_key(name, has_roll)
}

fn searched(file: Str) -> (Search, List<Text>) {
  var problems = List<Problem>()
  search = find(markup.parse(file), edit problems)
  (search, problems.map(each => "{each.line}: {each.message}"))
}

expect searched("arrive: Ann") == (:absent, [])

test "a roll may follow anything but an arrival" {
  above = each("", "quorum: 2", "motion M: Go.", "leave: Bo", "lunch")
  expect searched("{above}\nmembers: Ann (chair),\n| Bo\narrive: Ann")
    == (:found(Set.of<Text>(["ann", "bo"])), [])
}

test "a roll that's late, a second one or lists a member twice gets one error" {
  late = "the roll goes above the first arrival, which is at line 1"
  (file, error): (Str, Text) = each(
    ("members: Ann (chair), Bo, ann, bo", "1: ann is on the roll twice"),
    ("arrive: Ann\narrive: Bo\nmembers: Ann, Bo", "3: {late}"),
    ("arrive Ann\nmembers: Ann, Ann", "2: {late}"),
    ("members: Ann\narrive: Ann\nmembers: Ann, Ann", "3: the roll was already stated at line 1"),
    ("members:\nmembers: Ann", "2: the roll was already stated at line 1"),
  )
  expect searched(file) == (:faulty, [error])
}
