import server/scenarios { run_command }
import ./command { with_tool }
import ./refusal { Invalid }

const valid = `
  {
    "opens": "06:00", "closes": "09:00", "limit": 4,
    "analyzers": [{"name": "Strip", "kind": "quick", "detects": 0.5, "minutes": 5}],
    "tankers": [
      {"name": "Late", "arrives": "07:00", "compartments": [
        {"silo": "North", "farms": {"Byrne": 100}}]},
      {"name": "Early", "arrives": "06:10", "compartments": [
        {"silo": "South", "farms": {"Walsh": 2000, "Byrne": 3000}},
        {"silo": "North", "farms": {"Ó Sé": 400}}]}]
  }
  `

// These tests are about the file's text, so they change that, and fail if the piece isn't there.
fn changed(source: Str, from: Str, to: Str) -> Text {
  expect source.contains(from)
  source.replace(from, to)
}

fn refusal_of(source: Str) -> Text {
  _ = parse(source) catch e { return e.message }
  "accepted"
}

// The message for the valid file with one piece changed.
fn refusal(from: Str, to: Str) -> Text { refusal_of(changed(valid, from, to)) }

test "loads are in order of arrival, and share their farms and silos" {
  (day, _) = parse(valid)
  expect day.loads.map(load => load.name) == ["Early/1", "Early/2", "Late/1"]
  expect day.loads.map(load => load.arrives) == [370, 370, 420]
  expect day.farms == ["Walsh", "Byrne", "Ó Sé"]
  expect day.loads[0].pickups[1].farm == day.loads[2].pickups[0].farm
  expect day.silos[1].name == "North" and day.silos[1].loads.map(id => Int(id)) == [1, 2]
  expect day.collected() == 5500
}

test "by default, an analyzer runs four samples between controls and is never repaired" {
  strip = parse(valid).0.analyzers[0]
  expect strip.control_every == 4 and strip.repair_minutes is none
}

test "an optional field may be null" {
  nulls = changed(valid, `"limit"`, `"seal_by": null, "silos": null, "limit"`)
  expect parse(changed(nulls, "0.5", `0.5, "repair_minutes": null`)) == parse(valid)
}

test "a morning that doesn't make sense is refused" {
  expect refusal("09:00", "06:00") == "the lab has to close after it opens"
  expect refusal("Late", "Early") == "two tankers are named Early"
  strip = `{"name": "Strip", "kind": "quick", "detects": 0.5, "minutes": 5}`
  expect refusal(strip, "{strip}, {strip}") == "two analyzers are named Strip"
  expect refusal(`{"Byrne": 100}`, `{}`) == "Late/1 has no farms"
  expect refusal(`{"silo": "North", "farms": {"Byrne": 100}}`, "") == "Late has no compartments"
  expect refusal("Walsh", "Walsh ") == `"Walsh " can't be the name of a farm`
  expect refusal("Strip", `\u001b`) == `"\u001b" can't be the name of an analyzer`
  expect refusal("2000", "9223372036854775807") == "there are too many liters to add up"
  expect refusal("0.5", "4.01")
    == "Strip can't detect residue at the limit, so it could clear no milk"
  expect refusal("0.5", "4") == "accepted"
}

test "a name can't end in a space of any kind, which would make one farm or silo into two" {
  space = each(`\u00a0`, `\u2003`, `\u3000`)
  name = each("{space}X", "X{space}", "{space}")
  expect refusal("Walsh", name).ends_with("can't be the name of a farm")
  expect refusal("Strip", name).ends_with("can't be the name of an analyzer")
  expect refusal(each("South", "Late"), name).ends_with("with no space at either end")
}

// The spellings in each row are one name, and no two rows are.
const spellings: List<List<Text>> = [
  ["Se\u{e1}n", "Sea\u{301}n", "SE\u{c1}N", "sEA\u{301}N"],
  ["Sean", "sean"],
  ["Vi\u{1ec7}t", "Vie\u{323}\u{302}t", "vie\u{302}\u{323}t"],
  ["Weiß", "WEISS"],
  ["T2"],
  ["T²"],
]

// Two names of each kind in the valid file.
table Named | first: Str | second: Str {
  farms     | "Walsh"    | "Ó Sé"
  silos     | "South"    | "North"
  tankers   | "Late"     | "Early"
  analyzers | "Strip"    | "Spare"
}

fn renamed(kind: Named, first: Str, second: Str) -> Text {
  spare = `{"name": "Spare", "kind": "quick", "detects": 1, "minutes": 5}`
  source = changed(valid, `"minutes": 5}`, "\"minutes\": 5}, {spare}")
  changed(changed(source, kind.first, first), kind.second, second)
}

test "two spellings of one name are refused with both, and different names are accepted" {
  kind = each(Named.all)
  names = spellings.flat_map(row => row)
  for first in names {
    for second in names.filter(name => name != first) {
      is_one_name = spellings.any(row => row.has(first) and row.has(second))
      _ = parse(renamed(kind, first, second)) catch e {
        expect is_one_name
        expect e.message
          == "two {kind} have names that differ only in case or in how an accent "
            + "is encoded: \"{first}\" and \"{second}\""
        continue
      }

      expect not is_one_name
    }
  }
}

// Each of these is a way to write one part of a name.
const first_names: List<Text> = ["Se\u{e1}n", "SEA\u{301}N"]
const gaps: List<Text> = [" ", "  ", "\u{a0}", " \u{2009}\u{3000}", "\u{202f}"]
const apostrophes: List<Text> = ["'", "‘", "’"]

fn any_spelling(choices: [u8; 4]) -> Text {
  first = first_names[Int(choices[0]) % first_names.size]
  apostrophe = apostrophes[Int(choices[1]) % apostrophes.size]
  (before, after) = (gaps[Int(choices[2]) % gaps.size], gaps[Int(choices[3]) % gaps.size])
  "{first}{before}O{apostrophe}Brien{after}Ltd"
}

test "spaces, apostrophes, case and accents can't make two names of one, in any combination" (
  one: [u8; 4],
  other: [u8; 4],
) {
  (first, second) = (any_spelling(one), any_spelling(other))
  if first == second { return }
  expect refusal_of(renamed(each(Named.all), first, second))
    .ends_with("\"{first}\" and \"{second}\"")
}

test "other lookalikes are two names" {
  other = each("OBrien", "O Brien", "O`Brien", "O\u{2bc}Brien", "O''Brien", "\u{41e}'Brien")
  expect parse(renamed(each(Named.all), "O'Brien", other)) succeeds
  expect parse(renamed(each(Named.all), "Mc Grath", each("McGrath", "Mc-Grath"))) succeeds
}

// The first and last of each range of Unicode's default ignorable characters.
const invisible_codes = "00AD 034F 061C 115F 1160 17B4 17B5 180B 180F 200B 200F 202A 202E 2060 "
  + "206F 3164 FE00 FE0F FEFF FFA0 FFF0 FFF8 1BCA0 1BCA3 1D173 1D17A E0000 E0FFF"

test "an invisible character is refused anywhere in any name, and its code is given" {
  kind = each(Named.all)
  for code in invisible_codes.words() {
    c = Char.of(u32(code.parse_digits(16) else panic("it's hex"))) else panic("it's a character")
    for name in ["{c}", "{c}Ab", "A{c}b", "Ab{c}", "Ab{c} "] {
      expect refusal_of(renamed(kind, name, "Other")).contains("U+{code}:")
    }
  }
}

test "so it is in the list of silos, and in the simulation" {
  expect refusal_of_list(["North", "South", "Spare\u{200e}"]).contains("U+200E")
  simulation = each(
    `{"farms": {"Byrne\u200b": 1}}`,
    `{"loads": {"Late\u200b/1": 1}}`,
    `{"silos": {"North\u200b": 1}}`,
    `{"faults": [{"analyzer": "Strip\u200b", "from": "06:00", "reads": "low"}]}`,
  )
  expect refusal(`"tankers"`, "\"simulation\": {simulation}, \"tankers\"").contains("U+200B")
}

test "a farm may share its name with a tanker, a silo or an analyzer, and keeps its spelling" {
  name = each("Early", "EARLY", "North", "north", "strip", "Sea\u{301}n")
  expect parse(changed(valid, "Walsh", name)).0.farms[0] == name
}

test "a bad value is refused, with where it is" {
  expect refusal("09:00", each("24:00", "9:00", "09:00:30"))
    .contains("must be a time such as 06:30")
  expect refusal("2000", each("0", "-1", "1.5")).contains("tankers[1].compartments[0].farms")
  expect refusal("Walsh", "Byrne").contains("tankers[1].compartments[0].farms")
  expect refusal("0.5", each("0", "0.001")).contains("analyzers[0].detects")
  expect refusal(`"minutes": 5`, `"minutes": 0`).contains("analyzers[0].minutes")
  expect refusal("limit", "limits").contains("limits")
}

test "kits are a whole number, 0 or more, and without them there's no limit" {
  expect parse(valid).0.analyzers[0].kits is none
  kits = each("null", "0", "40", "9223372036854775807")
  expect parse(changed(valid, "0.5", "0.5, \"kits\": {kits}")).0.analyzers[0].kits == kits.to_int()
}

test "any other number of kits is refused" {
  kits = each("-1", "1.5", `"40"`, "true", "[]", "9223372036854775808")
  expect refusal("0.5", "0.5, \"kits\": {kits}").contains("analyzers[0].kits")
}

test "a negative number of kits exits with 2" with scenarios {
  with_tool(() => {
    result = run_command("-q", input: changed(valid, "0.5", `0.5, "kits": -1`))
    expect result.exit_code == 2 and result.stdout == "" and result.stderr.contains("kits")
  })
}

// The message for the valid file with a list of these silos.
fn refusal_of_list(names: [Str], capacity: Str = "1") -> Text {
  silos = names.map(name => "\{\"name\": \"{name}\", \"capacity\": {capacity}}")
  refusal(`"tankers"`, "\"silos\": [{silos.join(", ")}], \"tankers\"")
}

test "a list has to have every silo that a compartment names" {
  expect refusal_of_list(["Spare", "North", "South"]) == "accepted"
  expect refusal_of_list(["Noth", "South"])
    == "a compartment names silo North, which isn't in the list of silos"
  expect refusal_of_list([]) == "a compartment names silo South, which isn't in the list of silos"
}

test "a list can't have a silo twice, or another spelling of one" {
  name = each("North", "Spare")
  expect refusal_of_list(["North", "South", "Spare", name]) == "two silos are named {name}"
  expect refusal_of_list(["North", "South", "Spare", "SPARE"]).ends_with(`"Spare" and "SPARE"`)
  expect refusal_of_list(["north", "South"]).ends_with(`"North" and "north"`)
}

test "a listed silo needs a name, and a capacity of at least one whole liter" {
  expect refusal_of_list(["North", "South"], each("0", "-1", "1.5", "null"))
    .contains("silos[0].capacity")
  expect refusal_of_list(["North", "South", each("", "Spare ")]).contains("silos[2].name")
}

test "a compartment may leave out its silo only if there's a spare" {
  unbound = changed(valid, `"silo": "South", `, "")
  north = `{"name": "North", "capacity": 1}`
  list = each("", "\"silos\": [{north}], ")
  expect parse(changed(unbound, `"tankers"`, "{list}\"tankers\"")) fails Invalid {
    message: "Early/1 has no silo, and there's no spare for it",
  }

  spare = `{"name": "Spare", "capacity": 1}`
  day = parse(changed(unbound, `"tankers"`, "\"silos\": [{spare}, {north}], \"tankers\"")).0
  expect day.loads[0].silo is none
  expect day.listed.map(id => day.silos[id].is_spare()) == [true, false]
}
