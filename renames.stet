// From the caller's list of old names to the name that each station is reported under.

part of refractivity

// Why a list of old and current names is refused.
pub type BadRename = blank_name | two_current_names(Text) | old_and_current(Text)

BadRename is Shown {
  fn text(self) -> Text {
    match self {
      :blank_name => "a name is blank"
      :two_current_names(name) => "{printable(name)} has two different current names"
      :old_and_current(name) => "{printable(name)} is both an old name and a current one"
    }
  }
}

// Each old name's current one. No name is both, so one lookup always gives a current name.
type Renames { by_old_name: Map<Text, Text> = Map() }
  claim every _, current in @by_old_name { not @by_old_name.has(current) }

// Each pair is an old name, and then that station's current name.
fn check_renames(pairs: [(Text, Text)]) -> Renames fails BadRename {
  claim if succeeds {
    is_good_list(pairs) and has_just_these(result.by_old_name, pairs)
  }

  claim if fails :blank_name {
    any pair in pairs { has_blank_name(pair) }
  }

  claim if fails :two_current_names(name) { has_two_current_names(name, pairs) }
  claim if fails :old_and_current(name) { is_old(name, pairs) and is_current(name, pairs) }

  var by_old_name = Map<Text, Text>()
  for at, pair in pairs {
    invariant has_just_these(by_old_name, pairs[..at])
    invariant every done in pairs[..at] { not has_blank_name(done) }

    old_name = unicode.trim(pair.0)
    current = unicode.trim(pair.1)
    if old_name.is_empty() or current.is_empty() { fail BadRename.blank_name }
    if by_old_name.get(old_name) is some(other) and other != current {
      fail BadRename.two_current_names(old_name)
    }

    by_old_name[old_name] = current
  }

  for _, current in by_old_name {
    if by_old_name.has(current) { fail BadRename.old_and_current(current) }
  }

  Renames { by_old_name }
}

fn Renames.current_name(self, name: Str) -> Str {
  claim not @by_old_name.has(result)

  if @by_old_name.get(name) is some(current) { current } else { name }
}

// Each pair's old name is read as its current name, and so is the current name itself.
pub proof fn both_names_are_read_as_the_current_one(pairs: [(Text, Text)]) {
  claim if check_renames(pairs) returns renames {
    every pair in pairs {
      renames.current_name(unicode.trim(pair.0)) == unicode.trim(pair.1)
        and renames.current_name(unicode.trim(pair.1)) == unicode.trim(pair.1)
    }
  }
}

// A name that's in no pair keeps its own rows, and gets no others.
pub proof fn other_names_are_left_alone(pairs: [(Text, Text)], name: Str, in_file: Str) {
  require not is_old(name, pairs) and not is_current(name, pairs)

  claim if check_renames(pairs) returns renames {
    (renames.current_name(in_file) == name) == (in_file == name)
  }
}

// The claims above, and those of `read_archive_lossy`, are written in these terms.

spec fn is_good_list(pairs: [(Text, Text)]) -> Bool {
  every pair in pairs {
    not has_blank_name(pair)
      and not has_two_current_names(unicode.trim(pair.0), pairs)
      and not is_current(unicode.trim(pair.0), pairs)
  }
}

spec fn has_just_these(by_old_name: Map<Text, Text>, pairs: [(Text, Text)]) -> Bool {
  has_each = every pair in pairs {
    by_old_name.get(unicode.trim(pair.0)) is some(current) and current == unicode.trim(pair.1)
  }

  has_each and every name, _ in by_old_name { is_old(name, pairs) }
}

spec fn has_blank_name(pair: (Text, Text)) -> Bool {
  unicode.trim(pair.0).is_empty() or unicode.trim(pair.1).is_empty()
}

spec fn has_two_current_names(name: Str, pairs: [(Text, Text)]) -> Bool {
  any a in pairs {
    any b in pairs {
      unicode.trim(a.0) == name
        and unicode.trim(b.0) == name
        and unicode.trim(a.1) != unicode.trim(b.1)
    }
  }
}

spec fn is_old(name: Str, pairs: [(Text, Text)]) -> Bool {
  any pair in pairs { unicode.trim(pair.0) == name }
}

spec fn is_current(name: Str, pairs: [(Text, Text)]) -> Bool {
  any pair in pairs { unicode.trim(pair.1) == name }
}
