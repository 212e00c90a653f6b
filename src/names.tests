import server/scenarios
import ./command { expect_refusal }
import ./drafts { Draft, lc_ms, quick, strip, tanker }

// A valid morning, but for its two names of this kind.
fn named(kind: Kind, first: Str, second: Str = "Other") -> Draft {
  (strip_name, spare) = if kind is :analyzer { (first, second) } else { ("Strip", "Spare") }
  (late, early) = if kind is :tanker { (first, second) } else { ("Late", "Early") }
  (walsh, kelly) = if kind is :farm { (first, second) } else { ("Walsh", "Kelly") }
  (south, north) = if kind is :silo { (first, second) } else { ("South", "North") }
  Draft {
    analyzers: [quick(strip_name, 5), quick(spare, 5)],
    tankers: [
      tanker(late, "07:00", north, [("Byrne", 100)]),
      tanker(early, "06:10", south, [(walsh, 2000), ("Byrne", 3000)]).plus(north, [(kelly, 400)]),
    ],
  }
}

fn refusal_of(draft: Draft) -> Text {
  _ = draft.parse() catch e { return e.message }
  "accepted"
}

test "a name can't end in a space of any kind, which would make one farm or silo into two" {
  space = each("\u{a0}", "\u{2003}", "\u{3000}")
  name = each("{space}X", "X{space}", "{space}")
  expect refusal_of(named(:farm, name)).ends_with("can't be the name of a farm")
  expect refusal_of(named(:analyzer, name)).ends_with("can't be the name of an analyzer")
  expect refusal_of(named(each(:silo, :tanker), name)).ends_with("with no space at either end")
}

// The spellings in each row are one name, and no two rows are.
const spellings: List<List<Text>> = [
  ["Se\u{e1}n", "Sea\u{301}n", "SE\u{c1}N", "sEA\u{301}N"],
  ["Sean", "sean"],
  ["Vi\u{1ec7}t", "Vie\u{323}\u{302}t", "vie\u{302}\u{323}t"],
  ["Weiß", "WEISS"],
  ["T2"],
  ["T²"],
]

test "two spellings of one name are refused with both, and different names are accepted" {
  kind = each(Kind.all)
  names = spellings.flat_map(row => row)
  for first in names {
    for second in names.filter(name => name != first) {
      is_one_name = spellings.any(row => row.has(first) and row.has(second))
      _ = named(kind, first, second).parse() catch e {
        expect is_one_name
        expect e.message
          == "two {kind}s have names that differ only in case or in how an accent "
            + "is encoded: \"{first}\" and \"{second}\""
        continue
      }

      expect not is_one_name
    }
  }
}

// Each of these is a way to write one part of a name.
const first_names: List<Text> = ["Se\u{e1}n", "SEA\u{301}N"]
const gaps: List<Text> = [" ", "  ", "\u{a0}", " \u{2009}\u{3000}", "\u{202f}"]
const apostrophes: List<Text> = ["'", "‘", "’"]

fn any_spelling(choices: [u8; 4]) -> Text {
  first = first_names[Int(choices[0]) % first_names.size]
  apostrophe = apostrophes[Int(choices[1]) % apostrophes.size]
  (before, after) = (gaps[Int(choices[2]) % gaps.size], gaps[Int(choices[3]) % gaps.size])
  "{first}{before}O{apostrophe}Brien{after}Ltd"
}

test "spaces, apostrophes, case and accents can't make two names of one, in any combination" (
  one: [u8; 4],
  other: [u8; 4],
) {
  (first, second) = (any_spelling(one), any_spelling(other))
  if first == second { return }
  expect refusal_of(named(each(Kind.all), first, second)).ends_with("\"{first}\" and \"{second}\"")
}

test "lookalikes that differ in more than spaces, apostrophes, case or encoding are two names" {
  other = each("OBrien", "O Brien", "O`Brien", "O\u{2bc}Brien", "O''Brien", "\u{41e}'Brien")
  expect named(each(Kind.all), "O'Brien", other).parse() succeeds
  expect named(each(Kind.all), "Mc Grath", each("McGrath", "Mc-Grath")).parse() succeeds
}

// The first and last of each range of Unicode's default ignorable characters.
const invisible_codes = "00AD 034F 061C 115F 1160 17B4 17B5 180B 180F 200B 200F 202A 202E 2060 "
  + "206F 3164 FE00 FE0F FEFF FFA0 FFF0 FFF8 1BCA0 1BCA3 1D173 1D17A E0000 E0FFF"

test "an invisible character is refused anywhere in any name, and its code is given" {
  kind = each(Kind.all)
  for code in invisible_codes.words() {
    c = Char.of(u32(code.parse_digits(16) else panic("it's hex"))) else panic("it's a character")
    for name in ["{c}", "{c}Ab", "A{c}b", "Ab{c}", "Ab{c} "] {
      expect refusal_of(named(kind, name, "Other")).contains("U+{code}:")
    }
  }
}

test "an invisible character is refused in the list of silos, and in the simulation" {
  draft = named(:farm, "Walsh")
  expect refusal_of(draft.with_silos([("North", 1), ("South", 1), ("Spare\u{200e}", 1)]))
    .contains("U+200E")
  simulated = each(
    draft.with_residue("Byrne\u{200b}", 1),
    draft.with_dirty_load("Late\u{200b}/1", 1),
    draft.with_dirty_silo("North\u{200b}", 1),
    draft.with_fault("Strip\u{200b}", "06:00", :low),
  )
  expect refusal_of(simulated).contains("U+200B")
}

test "a farm may share its name with a tanker, a silo or an analyzer, and keeps its spelling" {
  name = each("Early", "EARLY", "North", "north", "strip", "Sea\u{301}n")
  expect named(:farm, name).parse().0.farms[0] == name
}

test "two spellings of one name exit with 2, and both are given as written" with scenarios {
  (kind, first, second) =
    each((Kind.farm, "Se\u{e1}n Walsh", "Sea\u{301}n Walsh"), (:silo, "North", "north"))
  expect_refusal(
    named(kind, first, second),
    "two {kind}s have names that differ only in case or in how an accent is encoded: "
      + "\"{first}\" and \"{second}\"",
  )
}

// One farm is over the limit, and its second load has this spelling.
fn respelled(farm: Str, spelling: Str) -> Draft {
  Draft {
    analyzers: [strip, lc_ms],
    tankers: [
      tanker("Mallow", "06:00", "North", [(farm, 5000)]),
      tanker("Fermoy", "08:00", "South", [(spelling, 20_000)]),
    ],
  }.with_residue(farm, 30)
}

test "a name with a zero-width space exits with 2, and its code is given" with scenarios {
  expect_refusal(
    respelled("Byrne", "Byrne\u{200b}"),
    "the name of a farm has an invisible character, U+200B: \"Byrne\u{200b}\"",
  )
}

test "names that differ only in their apostrophe exit with 2" with scenarios {
  expect_refusal(
    respelled("O'Brien", "O’Brien"),
    "two farms have names that differ only in spaces, apostrophes, case or how an accent is "
      + "encoded: \"O'Brien\" and \"O’Brien\"",
  )
}

test "a name with an invisible character and a stray space exits with 2, and the code is given"
    with scenarios {
  expect_refusal(
    Draft {
      analyzers: [strip],
      tankers: [tanker("Mal\u{ad}low ", "06:00", "North", [("Byrne", 3000)])],
    },
    "the name of a tanker has an invisible character, U+00AD: \"Mal\u{ad}low \"",
  )
}

test "of several faults in the analyzers, an invisible character is reported first, and a repeat last" {
  var draft = named(:analyzer, "A", "A")
  draft.analyzers.append([quick("Blunt", 5, detects: 5), quick("B ", 5)])
  expect refusal_of(draft).starts_with("Blunt can't detect")
  draft.analyzers.swap(2, 3)
  expect refusal_of(draft) == `"B " can't be the name of an analyzer`
  draft.analyzers.push(quick("C\u{200b}", 5))
  expect refusal_of(draft).contains("U+200B")
}

test "of several faults in the farms and silos, those met in reading the loads and the list come first" {
  var draft = named(:farm, "Walsh", "WALSH")
  draft.tankers.push(tanker("T1", "08:00", "East\u{200b}", [("Daly", 1)]))
  expect refusal_of(draft).starts_with("the name of a silo has an invisible character")
  draft = draft.with_silos([("North", 1), ("North", 1)])
  expect refusal_of(draft) == "two silos are named North"
  draft.tankers.push(tanker("T2", "08:00", "North", [("Daly ", 1)]))
  expect refusal_of(draft) == `"Daly " can't be the name of a farm`
}
