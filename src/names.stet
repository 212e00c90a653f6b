// The checks on the names of analyzers, tankers, farms and silos. `check` makes all of them.
import json
import unicode
import ./refusal { refuse }

pub table Kind | one: Str      | many: Str {
  analyzer     | "an analyzer" | "analyzers"
  tanker       | "a tanker"    | "tankers"
  farm         | "a farm"      | "farms"
  silo         | "a silo"      | "silos"
}

// All the names of one kind.
pub data Group { kind: Kind, names: [Text] }

spec fn are_visible(names: [Text]) -> Bool {
  every name in names {
    every c in name.char_list() { not unicode.is_default_ignorable(c) }
  }
}

spec fn are_printable(names: [Text]) -> Bool {
  every name in names { is_printable(name) }
}

spec fn are_distinct(names: [Text]) -> Bool {
  every later in 0..names.size {
    every earlier in 0..later { spelling_key(names[earlier]) != spelling_key(names[later]) }
  }
}

pub spec fn are_valid(names: [Text]) -> Bool {
  are_visible(names) and are_printable(names) and are_distinct(names)
}

// Each check is made of all the groups before the next, which decides the message if several names
// are at fault.
pub fn check(groups: [Group]) {
  claim succeeds == every group in groups { are_valid(group.names) }

  for group in groups { check_visible(group.kind.one, group.names) }
  for group in groups { check_printable(group.kind, group.names) }
  for group in groups { check_unique(group.kind, group.names) }
}

fn first_invisible(name: Str) -> Char? {
  name.char_list().first_where(c => unicode.is_default_ignorable(c))
}

pub fn check_visible(what: Str, names: [Text]) {
  claim succeeds == are_visible(names)

  for name in names {
    c = first_invisible(name) else continue
    code = Int(c).hex(4).upper_ascii()
    refuse("the name of {what} has an invisible character, U+{code}: {json.quote(name)}")
  }
}

// It isn't empty, and has no control character, nor a space at either end.
fn is_printable(name: Str) -> Bool {
  not name.is_empty()
    and name == unicode.trim(name)
    and not name.chars.any(c => c.is_unsafe_to_print())
}

// One that also has an invisible character is refused for that instead, since nobody could find it
// without its code.
pub fn is_refused_as_unprintable(name: Str) -> Bool {
  not is_printable(name) and first_invisible(name) is none
}

pub fn check_printable(kind: Kind, names: [Text]) {
  claim if are_visible(names) { succeeds == are_printable(names) }

  name = names.first_where(each => is_refused_as_unprintable(each)) else return
  refuse("{json.quote(name)} can't be the name of {kind.one}")
}

// What is left of a name without its case, its accents' encoding, and its choice of apostrophes and
// of spaces between words.
fn spelling_key(name: Str) -> Text {
  unicode.words(unicode.name_key(name)).join(" ").replace("‘", "'").replace("’", "'")
}

pub fn check_unique(kind: Kind, names: [Text]) {
  claim succeeds == are_distinct(names)

  var spellings = Map<Text, Text>()
  for at, name in names {
    invariant every key, _ in spellings {
      any earlier in 0..at { spelling_key(names[earlier]) == key }
    }

    key = spelling_key(name)
    if spellings.get(key) is some(first) {
      if first == name { refuse("two {kind.many} are named {name}") }
      is_same_text = unicode.name_key(first) == unicode.name_key(name)
      ways = if is_same_text { "case or in" } else { "spaces, apostrophes, case or" }
      refuse(
        "two {kind.many} have names that differ only in {ways} how an accent is encoded: "
          + "\"{first}\" and \"{name}\""
      )
    }

    spellings[key] = name
  }
}
