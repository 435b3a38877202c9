// From the caller's list of old names to the name that each station is reported under.

part of refractivity

// Why a list of old and current names is refused.
pub type BadRename = blank_name | two_current_names(Text) | old_and_current(Text)

BadRename is Shown {
  fn text(self) -> Text {
    match self {
      :blank_name => "a name is blank"
      :two_current_names(name) => "{name} has two different current names"
      :old_and_current(name) => "{name} is both an old name and a current one"
    }
  }
}

// Each old name's current one. No name is both, so one lookup always gives a current name.
type Renames { by_old_name: Map<Text, Text> = Map() }

// Each pair is an old name, and then that station's current name.
fn check_renames(pairs: [(Text, Text)]) -> Renames fails BadRename {
  var by_old_name = Map<Text, Text>()
  for pair in pairs {
    old_name = unicode.trim(pair.0)
    current = unicode.trim(pair.1)
    if old_name.is_empty() or current.is_empty() { fail BadRename.blank_name }
    if by_old_name.get(old_name) is some(other) and other != current {
      fail BadRename.two_current_names(old_name)
    }

    by_old_name[old_name] = current
  }

  for _, current in by_old_name {
    if by_old_name.has(current) { fail BadRename.old_and_current(current) }
  }

  Renames { by_old_name }
}

fn Renames.current_name(self, name: Str) -> Str {
  if @by_old_name.get(name) is some(current) { current } else { name }
}
