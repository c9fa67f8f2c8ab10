// Which lots are corner lots, and the frontage that they need.
import json
import server/scenarios { CommandResult, run_command }
import ../input
import ../main { with_tool }
import ../report { Report }
import ../survey
import ./files { Rules, block_a, cottage, meadow_rules, run_keeping, short_frontage, site_file }

const wide_corners = Rules { ..meadow_rules, min_corner_frontage: 20 }

test "a corner lot behind a neighbor's hairline is marked, wide enough, and can be kept"
    with scenarios {
  site = site_file(meadow_rules, [cottage()], `
    {"name": "A", "not_street": [1, 5], "outline":
    [[0, 0], [9.74, 69.32], [-19.97, 73.49], [-28.32, 14.08], [-38.22, 15.47], [-39.61, 5.57]]}
    `)
  with_tool(() => {
    plan = run_command("- -f json", input: site).stdout
    printed = json.decode_strict<Report>(plan)
    expect printed.homes == 6
    for lot in printed.lots {
      if lot.outline.has((-38.22, 15.47)) { expect lot.is_corner and lot.frontage >= 12.8 }
    }

    survey.inspect(input.read_site(site), printed)
    scenarios.write_file("plan.json", plan)
    expect run_command("- -f json --keep plan.json", input: site) == CommandResult { stdout: plan }
  })
}

test "a lot that's kept just off the side street needs the corner minimum" with scenarios {
  block = block_a("[[0, 0], [100, 0], [100, 30], [0, 30]]", [1, 2])
  lot = `
    {"id": "Sold", "block": "A", "house": "Cottage",
    "outline": [[0.005, 0], [13.005, 0], [13.005, 30], [0.005, 30]]}
    `
  with_tool(() => {
    expect run_keeping(site_file(wide_corners, [cottage()], block), lot) == short_frontage("Sold")
  })
}

test "a lot behind a tract for a sign is a corner lot" with scenarios {
  block = `
    {"name": "A", "outline": [[0, 0], [21, 0], [21, 30], [0, 30]], "not_street": [1, 2],
    "tracts": [{"name": "Sign", "outline": [[0, 0], [1, 0], [0, 1]]}]}
    `
  lot = `
    {"id": "A-1", "block": "A", "house": "Cottage",
    "outline": [[1, 0], [21, 0], [21, 30], [0, 30], [0, 1]],
    "footprint": [[6, 5], [13.5, 5], [13.5, 15], [6, 15]]}
    `
  stdout = `
    {
      "lots": [
        {"id":"A-1","block":"A","house":"Cottage","is_corner":true,"frontage":20.000,"area":629.50,"outline":[[1.000,0.000],[21.000,0.000],[21.000,30.000],[0.000,30.000],[0.000,1.000]],"footprint":[[6.000,5.000],[13.500,5.000],[13.500,15.000],[6.000,15.000]]}
      ],
      "tracts": [
        {"name":"Sign","block":"A","area":0.50,"outline":[[0.000,0.000],[1.000,0.000],[0.000,1.000]]}
      ],
      "leftovers": [],
      "mix": [
        {"house":"Cottage","count":1,"wanted_percent":100.0,"percent":100.0}
      ],
      "homes": 1,
      "lot_area": 629.50,
      "tract_area": 0.50,
      "leftover_area": 0.00
    }

    `
  with_tool(() => {
    expect run_keeping(site_file(wide_corners, [cottage()], block), lot, " --format json")
      == CommandResult { stdout }
  })
}

test "two kept lots may share a corner's point" with scenarios {
  block = `
    {"name": "A", "outline": [[0, 0], [40, 0], [40, 40], [0, 40]], "not_street": [1, 2]}
    `
  lots = `
    {"id": "South", "block": "A", "house": "Cottage", "outline": [[0, 0], [40, 0], [40, 40]]},
    {"id": "West", "block": "A", "house": "Cottage", "outline": [[0, 0], [40, 40], [0, 40]]}
    `
  site = site_file(meadow_rules, [cottage(100)], block)
  stdout = """
    Lot    House    Corner  Frontage    Area  Outline
    South  Cottage  yes       40.000  800.00  0,0 40,0 40,40
    West   Cottage  yes       40.000  800.00  0,0 40,40 0,40

    House    Homes  Cap  Achieved  Wanted
    Cottage      2    -    100.0%  100.0%

    2 homes. Lots cover 1600.00, and 0.00 is left over.

    """
  with_tool(() => { expect run_keeping(site, lots) == CommandResult { stdout } })
}

test "a lot that's just a quarter of the minimum frontage from a corner isn't a corner lot"
    with scenarios {
  block = `
    {"name": "A", "outline": [[0, 0], [13.5, 0], [13.5, 30], [0, 30]], "not_street": [1, 2],
    "tracts": [{"name": "Verge", "outline": [[0, 0], [2.5, 0], [2.5, 30], [0, 30]]}]}
    `
  lot = `
    {"id": "Sold", "block": "A", "house": "Cottage",
    "outline": [[2.5, 0], [13.5, 0], [13.5, 30], [2.5, 30]]}
    `
  site = site_file(meadow_rules, [cottage(100)], block)
  stdout = """
    Lot   House    Corner  Frontage    Area  Outline
    Sold  Cottage            11.000  330.00  2.5,0 13.5,0 13.5,30 2.5,30

    Tract  Block   Area  Outline
    Verge  A      75.00  0,0 2.5,0 2.5,30 0,30

    House    Homes  Cap  Achieved  Wanted
    Cottage      1    -    100.0%  100.0%

    1 home. Lots cover 330.00, tracts cover 75.00, and 0.00 is left over.

    """
  with_tool(() => { expect run_keeping(site, lot) == CommandResult { stdout } })
}
