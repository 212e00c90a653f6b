import server/scenarios { run_command }
import ./command { expect_refusal, with_tool }
import ./drafts { Draft, quick, tanker }
import ./refusal { Invalid }

const valid = `
  {
    "opens": "06:00", "closes": "09:00", "limit": 4,
    "analyzers": [{"name": "Strip", "kind": "quick", "detects": 0.5, "minutes": 5}],
    "tankers": [
      {"name": "Late", "arrives": "07:00", "compartments": [
        {"silo": "North", "farms": {"Byrne": 100}}]},
      {"name": "Early", "arrives": "06:10", "compartments": [
        {"silo": "South", "farms": {"Walsh": 2000, "Byrne": 3000}},
        {"silo": "North", "farms": {"Ó Sé": 400}}]}]
  }
  `

// These tests are about the file's text, so they change that, and fail if the piece isn't there.
fn changed(source: Str, from: Str, to: Str) -> Text {
  expect source.contains(from)
  source.replace(from, to)
}

fn refusal_of(source: Str) -> Text {
  _ = parse(source) catch e { return e.message }
  "accepted"
}

// The message for the valid file with one piece changed.
fn refusal(from: Str, to: Str) -> Text { refusal_of(changed(valid, from, to)) }

test "loads are in order of arrival, and share their farms and silos" {
  (day, _) = parse(valid)
  expect day.loads.map(load => load.name) == ["Early/1", "Early/2", "Late/1"]
  expect day.loads.map(load => load.arrives) == [370, 370, 420]
  expect day.farms == ["Walsh", "Byrne", "Ó Sé"]
  expect day.loads[0].pickups[1].farm == day.loads[2].pickups[0].farm
  expect day.silos[1].name == "North" and day.silos[1].loads.map(id => Int(id)) == [1, 2]
  expect day.collected() == 5500
}

test "by default, an analyzer runs four samples between controls and is never repaired" {
  strip = parse(valid).0.analyzers[0]
  expect strip.control_every == 4 and strip.repair_minutes is none
}

test "an optional field may be null" {
  nulls = changed(valid, `"limit"`, `"seal_by": null, "silos": null, "limit"`)
  expect parse(changed(nulls, "0.5", `0.5, "repair_minutes": null`)) == parse(valid)
}

test "a morning that doesn't make sense is refused" {
  expect refusal("09:00", "06:00") == "the lab has to close after it opens"
  expect refusal("Late", "Early") == "two tankers are named Early"
  strip = `{"name": "Strip", "kind": "quick", "detects": 0.5, "minutes": 5}`
  expect refusal(strip, "{strip}, {strip}") == "two analyzers are named Strip"
  expect refusal(`{"Byrne": 100}`, `{}`) == "Late/1 has no farms"
  expect refusal(`{"silo": "North", "farms": {"Byrne": 100}}`, "") == "Late has no compartments"
  expect refusal("Walsh", "Walsh ") == `"Walsh " can't be the name of a farm`
  expect refusal("Strip", `\u001b`) == `"\u001b" can't be the name of an analyzer`
  expect refusal("2000", "9223372036854775807") == "there are too many liters to add up"
  expect refusal("0.5", "4.01")
    == "Strip can't detect residue at the limit, so it could clear no milk"
  expect refusal("0.5", "4") == "accepted"
}

test "an analyzer that can't detect residue at the limit exits with 2" with scenarios {
  draft = Draft {
    analyzers: [quick("Strip", 5, detects: 4.01)],
    tankers: [tanker("Mallow", "06:00", "North", [("Byrne", 3000)])],
  }

  expect_refusal(draft, "Strip can't detect residue at the limit, so it could clear no milk")
}

test "a bad value is refused, with where it is" {
  expect refusal("09:00", each("24:00", "9:00", "09:00:30"))
    .contains("must be a time such as 06:30")
  expect refusal("2000", each("0", "-1", "1.5")).contains("tankers[1].compartments[0].farms")
  expect refusal("Walsh", "Byrne").contains("tankers[1].compartments[0].farms")
  expect refusal("0.5", each("0", "0.001")).contains("analyzers[0].detects")
  expect refusal(`"minutes": 5`, `"minutes": 0`).contains("analyzers[0].minutes")
  expect refusal("limit", "limits").contains("limits")
}

test "kits are a whole number, 0 or more, and without them there's no limit" {
  expect parse(valid).0.analyzers[0].kits is none
  kits = each("null", "0", "40", "9223372036854775807")
  expect parse(changed(valid, "0.5", "0.5, \"kits\": {kits}")).0.analyzers[0].kits == kits.to_int()
}

test "a number of kits that isn't a whole number from 0 up is refused" {
  kits = each("-1", "1.5", `"40"`, "true", "[]", "9223372036854775808")
  expect refusal("0.5", "0.5, \"kits\": {kits}").contains("analyzers[0].kits")
}

test "a negative number of kits exits with 2" with scenarios {
  with_tool(() => {
    result = run_command("-q", input: changed(valid, "0.5", `0.5, "kits": -1`))
    expect result.exit_code == 2 and result.stdout == "" and result.stderr.contains("kits")
  })
}

// The message for the valid file with a list of these silos.
fn refusal_of_list(names: [Str], capacity: Str = "1") -> Text {
  silos = names.map(name => "\{\"name\": \"{name}\", \"capacity\": {capacity}}")
  refusal(`"tankers"`, "\"silos\": [{silos.join(", ")}], \"tankers\"")
}

test "a list has to have every silo that a compartment names" {
  expect refusal_of_list(["Spare", "North", "South"]) == "accepted"
  expect refusal_of_list(["Noth", "South"])
    == "a compartment names silo North, which isn't in the list of silos"
  expect refusal_of_list([]) == "a compartment names silo South, which isn't in the list of silos"
}

test "a list can't have a silo twice, or another spelling of one" {
  name = each("North", "Spare")
  expect refusal_of_list(["North", "South", "Spare", name]) == "two silos are named {name}"
  expect refusal_of_list(["North", "South", "Spare", "SPARE"]).ends_with(`"Spare" and "SPARE"`)
  expect refusal_of_list(["north", "South"]).ends_with(`"North" and "north"`)
}

test "a listed silo needs a name, and a capacity of at least one whole liter" {
  expect refusal_of_list(["North", "South"], each("0", "-1", "1.5", "null"))
    .contains("silos[0].capacity")
  expect refusal_of_list(["North", "South", each("", "Spare ")]).contains("silos[2].name")
}

test "a compartment may leave out its silo only if there's a spare" {
  unbound = changed(valid, `"silo": "South", `, "")
  north = `{"name": "North", "capacity": 1}`
  list = each("", "\"silos\": [{north}], ")
  expect parse(changed(unbound, `"tankers"`, "{list}\"tankers\"")) fails Invalid {
    message: "Early/1 has no silo, and there's no spare for it",
  }

  spare = `{"name": "Spare", "capacity": 1}`
  day = parse(changed(unbound, `"tankers"`, "\"silos\": [{spare}, {north}], \"tankers\"")).0
  expect day.loads[0].silo is none
  expect day.listed.map(id => day.silos[id].is_spare()) == [true, false]
}
