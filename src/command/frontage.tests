// What counts as a street, and as a lot's frontage on it.
import json
import server/scenarios { CommandResult, run_command }
import ../fixing
import ../input
import ../main { with_tool }
import ../report { Report }
import ../survey
import ./files {
  block_a, cottage, family, meadow_rules, plain_house, plain_rules, run_keeping, short_frontage,
  site_file, villa,
}

test "frontage is measured at the street line" with scenarios {
  outline = "[[0, 0], [9, 0], [19, 30], [-10, 30]]"
  site = site_file(plain_rules, [plain_house], block_a(outline, [1, 2, 3]))
  stdout = """
    Leftover in  Reason           Area  Outline
    A            no house fits  570.00  0,0 9,0 19,30 -10,30

    House    Homes  Cap  Achieved  Wanted
    Cottage      0    -      0.0%  100.0%

    0 homes. Lots cover 0.00, and 570.00 is left over.

    """
  with_tool(() => {
    expect run_command("-", input: site) == CommandResult { stdout }
  })
}

// The park's second corner is 0.005 short of the street.
const beside_a_park = site_file(meadow_rules, [cottage(30), family(50), villa(20, cap: 25)], `
  {"name": "A", "outline": [[0, 0], [89.22, 40.54], [72.67, 76.96], [-16.55, 36.42]],
  "not_street": [1, 2, 3],
  "tracts": [{"name": "Park", "outline": [[0, 0], [9.1, 4.14], [1.66, 20.52], [-7.45, 16.39]]}]}
  `)

test "a hairline in front of a park doesn't make room for another lot" with scenarios {
  with_tool(() => {
    printed = json.decode_strict<Report>(run_command("- -f json", input: beside_a_park).stdout)
    expect printed.homes == 7
    survey.inspect(fixing.fix(input.read_site(beside_a_park)), printed)
  })
}

test "a kept lot whose frontage is mostly a hairline is refused" with scenarios {
  lot = `
    {"id": "A-1", "block": "A", "house": "Family", "is_corner": false, "frontage": 12.734,
    "area": 329.52,
    "outline": [[-4.955, 41.689], [-16.55, 36.42], [-7.449, 16.39], [1.66, 20.52], [9.1, 4.14],
    [0.0, 0.0], [11.594, 5.268]],
    "footprint": [[-6.701, 18.05], [2.403, 22.187], [-2.561, 33.112], [-11.665, 28.975]]}
    `
  with_tool(() => {
    expect run_keeping(beside_a_park, lot) == short_frontage("A-1")
  })
}

test "the printed frontage leaves out a shallow strip along the street" with scenarios {
  block = `
    {"name": "A", "outline": [[0, 0], [30, 0], [30, 30], [0, 30]], "not_street": [1, 2, 3],
    "tracts": [{"name": "Park", "outline": [[0, 1], [10, 1], [10, 30], [0, 30]]}]}
    `
  lot = `
    {"id": "A-1", "block": "A", "house": "Cottage",
    "outline": [[0, 0], [30, 0], [30, 30], [10, 30], [10, 1], [0, 1]]}
    `
  stdout = """
    Lot  House    Corner  Frontage    Area  Outline
    A-1  Cottage            20.000  610.00  0,0 30,0 30,30 10,30 10,1 0,1

    Tract  Block    Area  Outline
    Park   A      290.00  0,1 10,1 10,30 0,30

    House    Homes  Cap  Achieved  Wanted
    Cottage      1    -    100.0%  100.0%

    1 home. Lots cover 610.00, tracts cover 290.00, and 0.00 is left over.

    """
  with_tool(() => {
    expect run_keeping(site_file(meadow_rules, [cottage()], block), lot) == CommandResult { stdout }
  })
}

test "a hairline between two blocks isn't a street" with scenarios {
  blocks = `
    {"name": "A", "outline": [[0, 0], [100, 0], [100, 50], [0, 50]]},
    {"name": "B", "outline": [[0, 50.005], [100, 50.005], [100, 100.005], [0, 100.005]]}
    `
  stderr =
    "lots: block A borders B between [100, 50] and [0, 50], so list that edge in not_street\n"
  with_tool(() => {
    expect run_command("-", input: site_file(meadow_rules, [cottage()], blocks))
      == CommandResult { exit_code: 1, stderr }
  })
}

test "the two sides of a break don't add up, and only the longer counts" with scenarios {
  block = `
    {"name": "A", "outline": [[0, 0], [40, 0], [40, 30], [0, 30]], "not_street": [1, 2, 3],
    "tracts": [{"name": "Path", "outline": [[12, 1], [16, 1], [16, 30], [12, 30]]}]}
    `
  lot = `
    {"id": "Sold", "block": "A", "house": "Cottage",
    "outline": [[0, 0], [40, 0], [40, 30], [16, 30], [16, 1], [12, 1], [12, 30], [0, 30]]}
    `
  site = site_file(meadow_rules, [cottage(100)], block)
  stdout = """
    Lot   House    Corner  Frontage     Area  Outline
    Sold  Cottage            24.000  1084.00  0,0 40,0 40,30 16,30 16,1 12,1 12,30 0,30

    Tract  Block    Area  Outline
    Path   A      116.00  12,1 16,1 16,30 12,30

    House    Homes  Cap  Achieved  Wanted
    Cottage      1    -    100.0%  100.0%

    1 home. Lots cover 1084.00, tracts cover 116.00, and 0.00 is left over.

    """
  with_tool(() => { expect run_keeping(site, lot) == CommandResult { stdout } })
}

test "a gap of 0.1 between two blocks is a street" with scenarios {
  blocks = `
    {"name": "A", "outline": [[0, 0], [12, 0], [12, 30], [0, 30]], "not_street": [1, 2, 3]},
    {"name": "B",
    "outline": [[0, -30.1], [12, -30.1], [12, -0.1], [0, -0.1]], "not_street": [0, 1, 3]}
    `
  site = site_file(meadow_rules, [cottage(100)], blocks)
  stdout = """
    Lot  House    Corner  Frontage    Area  Outline
    A-1  Cottage            12.000  360.00  0,0 12,0 12,30 0,30
    B-1  Cottage            12.000  360.00  0,-30.1 12,-30.1 12,-0.1 0,-0.1

    House    Homes  Cap  Achieved  Wanted
    Cottage      2    -    100.0%  100.0%

    2 homes. Lots cover 720.00, and 0.00 is left over.

    """
  with_tool(() => {
    expect run_command("-", input: site) == CommandResult { stdout }
  })
}
