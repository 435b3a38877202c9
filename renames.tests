test "each old name leads to its current one, and any other name to itself" {
  renames = check_renames([("A", "Z"), ("B", "Z"), ("A", "Z")])
  expect ["A", "B", "M", "Z", "a"].map(name => "{renames.current_name(name)}")
    == ["Z", "Z", "M", "Z", "a"]
}

test "any kind of space around a name in the list is ignored" {
  space = each(" ", "\t", "\u{a0}", "\u{202f}", "\u{3000}")
  renames = check_renames([("{space}Os lo{space}", "{space}B{space}"), ("Os lo", "B")])
  expect renames == check_renames([("Os lo", "B")]) and renames.current_name("Os lo") == "B"
  expect check_renames([("A{space}", "B"), ("A", "C")]) fails :two_current_names("A")
  expect check_renames([("A", "{space}A")]) fails :old_and_current("A")
}

test "either name of a pair is refused if it's blank" {
  blank: Text = each("", " ", "\u{a0}\t")
  pair = each((blank, "B"), ("B", blank), (blank, blank))
  expect check_renames([("A", "Z"), pair]) fails :blank_name
}

test "a name can't be both old and current, whichever pair comes first" {
  expect check_renames([("A", "B"), ("B", "C")]) fails :old_and_current("B")
  expect check_renames([("B", "C"), ("A", "B")]) fails :old_and_current("B")
  expect check_renames([("A", "B"), ("B", "A")]) fails :old_and_current("B")
}

test "case matters in the list, so names that differ by it don't clash" {
  renames = check_renames([("oslo", "OSLO"), ("Oslo", "B")])
  expect renames.current_name("oslo") == "OSLO" and renames.current_name("Oslo") == "B"
  expect check_renames([("A", "z"), ("A", "Z")]) fails :two_current_names("A")
}

test "of several faults, a name that's both old and current comes last" {
  expect check_renames([("A", "A"), ("B", ""), ("A", "C")]) fails :blank_name
  expect check_renames([("A", "A"), ("A", "C"), ("B", "")]) fails :two_current_names("A")
}
