// Writes the files that a user would give the command. These types are apart from the program's
// own, so that renaming a field there can't go unnoticed.
import json { Json }
import server/scenarios { CommandResult, run_command }

pub data Rules is Json {
  min_area: Int,
  min_frontage: Int,
  min_corner_frontage: Int? = none,
  setbacks: Setbacks,
}

pub data Setbacks {
  front: Int,
  side: F64,
  rear: Int,
  street_side: Int? = none,
  drainage: Int? = none,
}

pub data House is Json { name: Text, width: F64, depth: Int, share: Int, cap: Int? = none }

pub fn house(name: Str, width: F64, depth: Int, share: Int, cap: Int? = none) -> House {
  House { name, width, depth, share, cap }
}

// These are in meters, and leave out all that has a default. The house needs a lot of 10 by 21.
pub const plain_rules = Rules {
  min_area: 280,
  min_frontage: 10,
  setbacks: Setbacks { front: 5, side: 1.0, rear: 6 },
}

pub const plain_house = house("Cottage", 8.0, 10, 1)

// These are the rules of examples/meadow.json, and its three sizes of house.
pub const meadow_rules = Rules {
  ..plain_rules,
  setbacks: Setbacks { front: 5, side: 1.2, rear: 6, street_side: 4, drainage: 1 },
}

pub fn cottage(share: Int = 70) -> House { house("Cottage", 7.5, 10, share) }
pub fn family(share: Int = 30) -> House { house("Family", 10.0, 12, share) }
pub fn villa(share: Int, cap: Int? = none) -> House { house("Villa", 14.0, 14, share, cap) }

// These are in feet. Forty needs a lot that's 50 wide, Fifty 60 and Sixty 70.
pub const suburb_rules = Rules {
  min_area: 6000,
  min_frontage: 50,
  setbacks: Setbacks { front: 25, side: 5.0, rear: 20, street_side: 15 },
}

pub fn forty(share: Int = 1, cap: Int? = none) -> House { house("Forty", 40.0, 55, share, cap) }
pub const fifty = house("Fifty", 50.0, 60, 1)
pub const sixty = house("Sixty", 60.0, 65, 1)

// `blocks` and `drainage` are the items of those lists, in JSON.
pub fn site_file(rules: Rules, houses: [House], blocks: Str, drainage: Str = "") -> Text {
  var members: List<Text> = [
    "\"rules\": {json.encode(rules)}",
    "\"houses\": {json.encode(houses)}",
    "\"blocks\": [{blocks}]",
  ]
  if not drainage.is_empty() { members.push("\"drainage\": [{drainage}]") }
  "\{{members.join(", ")}}"
}

pub fn block_a(outline: Str, not_street: [Int]) -> Text {
  "\{\"name\": \"A\", \"outline\": {outline}, \"not_street\": {not_street}}"
}

// `lots` is the items of that list, and `rest` is what the plan has besides.
pub fn run_keeping(site: Str, lots: Str, options: Str = "", rest: Str = "") -> CommandResult {
  scenarios.write_file("kept.json", "\{\"lots\": [{lots}]{rest}}")
  run_command("- --keep kept.json{options}", input: site)
}

pub fn short_frontage(id: Str) -> CommandResult {
  CommandResult { exit_code: 1, stderr: "lots: lot {id} has less than the minimum frontage\n" }
}
