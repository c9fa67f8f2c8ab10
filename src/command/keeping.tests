// What --keep prints, and what it refuses.
import server/scenarios { CommandResult }
import ../main { with_tool }
import ./files { cottage, fifty, forty, meadow_rules, run_keeping, site_file, suburb_rules }

test "kept lots are listed first, with their own ids and points, in the order given"
    with scenarios {
  blocks = `
    {"name": "A",
    "outline": [[0, 0], [170, 0], [170, 120], [0, 120]], "not_street": [2],
    "tracts": [{"name": "Park",
    "outline": [[110, 0], [170, 0], [170, 120], [110, 120]]}]}
    `
  lots = `
    {"id": "Show home", "block": "A", "house": "Forty",
    "outline": [[110, 120], [110, 0], [60, 0], [60, 120]]},
    {"id": "A-7", "block": "A", "house": "Forty",
    "outline": [[0, 0], [60, 0], [60, 120], [0, 120]]}
    `
  stdout = """
    Lot        House  Corner  Frontage     Area  Outline
    Show home  Forty            50.000  6000.00  110,120 110,0 60,0 60,120
    A-7        Forty  yes       60.000  7200.00  0,0 60,0 60,120 0,120

    Tract  Block     Area  Outline
    Park   A      7200.00  110,0 170,0 170,120 110,120

    House  Homes  Cap  Achieved  Wanted
    Forty      2    -    100.0%  100.0%

    2 homes. Lots cover 13200.00, tracts cover 7200.00, and 0.00 is left over.

    """
  with_tool(() => {
    expect run_keeping(site_file(suburb_rules, [forty()], blocks), lots) == CommandResult { stdout }
  })
}

test "a kept house stays where it's drawn, and the rest of a printed plan is ignored"
    with scenarios {
  blocks = `
    {"name": "A",
    "outline": [[0, 0], [80, 0], [80, 200], [0, 200]], "not_street": [1, 2, 3],
    "tracts": [{"name": "Pond",
    "outline": [[60, 0], [80, 0], [80, 200], [0, 200], [0, 120], [60, 120]]}]}
    `
  lots = `
    {"id": "A-1", "block": "A", "house": "Forty",
    "outline": [[0, 0], [60, 0], [60, 120], [0, 120]],
    "is_corner": true, "frontage": 50, "area": 6000,
    "footprint": [[12, 40], [52, 40], [52, 95], [12, 95]]}
    `
  strip = `{"outline": [[10, 130], [70, 130], [70, 190], [10, 190]]}`
  rest = `, "leftovers": [], "mix": [], "homes": 9, "lot_area": 1, "leftover_area": 2`
  stdout = `
    {
      "lots": [
        {"id":"A-1","block":"A","house":"Forty","is_corner":false,"frontage":60.000,"area":7200.00,"outline":[[0.000,0.000],[60.000,0.000],[60.000,120.000],[0.000,120.000]],"footprint":[[12.000,40.000],[52.000,40.000],[52.000,95.000],[12.000,95.000]]}
      ],
      "tracts": [
        {"name":"Pond","block":"A","area":8800.00,"outline":[[60.000,0.000],[80.000,0.000],[80.000,200.000],[0.000,200.000],[0.000,120.000],[60.000,120.000]]}
      ],
      "leftovers": [],
      "mix": [
        {"house":"Forty","count":1,"wanted_percent":100.0,"percent":100.0}
      ],
      "homes": 1,
      "lot_area": 7200.00,
      "tract_area": 8800.00,
      "leftover_area": 0.00
    }

    `
  with_tool(() => {
    expect run_keeping(
      site_file(suburb_rules, [forty()], blocks, strip),
      lots,
      " --format json",
      rest,
    ) == CommandResult { stdout }
  })
}

test "a kept house counts toward its cap before an earlier block gets any" with scenarios {
  blocks = `
    {"name": "A", "outline": [[0, 0], [60, 0], [60, 120], [0, 120]], "not_street": [1, 2, 3]},
    {"name": "B",
    "outline": [[200, 0], [250, 0], [250, 120], [200, 120]], "not_street": [1, 2, 3]}
    `
  lots = `
    {"id": "B-1", "block": "B", "house": "Forty",
    "outline": [[200, 0], [250, 0], [250, 120], [200, 120]]}
    `
  stdout = """
    Lot  House  Corner  Frontage     Area  Outline
    B-1  Forty            50.000  6000.00  200,0 250,0 250,120 200,120

    Leftover in  Reason           Area  Outline
    A            caps reached  7200.00  0,0 60,0 60,120 0,120

    House  Homes  Cap  Achieved  Wanted
    Forty      1    1    100.0%  100.0%

    1 home. Lots cover 6000.00, and 7200.00 is left over.

    """
  with_tool(() => {
    expect run_keeping(site_file(suburb_rules, [forty(cap: 1)], blocks), lots)
      == CommandResult { stdout }
  })
}

test "a kept house counts toward the mix, and its id is taken on the whole site" with scenarios {
  blocks = `
    {"name": "A", "outline": [[0, 0], [60, 0], [60, 120], [0, 120]], "not_street": [1, 2, 3]},
    {"name": "B",
    "outline": [[200, 0], [250, 0], [250, 120], [200, 120]], "not_street": [1, 2, 3]}
    `
  lots = `
    {"id": "A-1", "block": "B", "house": "Forty",
    "outline": [[200, 0], [250, 0], [250, 120], [200, 120]]}
    `
  stdout = """
    Lot  House  Corner  Frontage     Area  Outline
    A-2  Fifty            60.000  7200.00  0,0 60,0 60,120 0,120
    A-1  Forty            50.000  6000.00  200,0 250,0 250,120 200,120

    House  Homes  Cap  Achieved  Wanted
    Forty      1    -     50.0%   50.0%
    Fifty      1    -     50.0%   50.0%

    2 homes. Lots cover 13200.00, and 0.00 is left over.

    """
  with_tool(() => {
    expect run_keeping(site_file(suburb_rules, [forty(), fifty], blocks), lots)
      == CommandResult { stdout }
  })
}

test "every kept lot that breaks a rule is reported" with scenarios {
  blocks = `
    {"name": "A", "outline": [[0, 0], [300, 0], [300, 120], [0, 120]], "not_street": [1, 2, 3]}
    `
  lots = `
    {"id": "A-1", "block": "A", "house": "Forty", "outline": [[0, 0], [60, 0], [60, 99], [0, 99]]},
    {"id": "A-2", "block": "A", "house": "Forty",
    "outline": [[60, 0], [120, 0], [120, 120], [60, 120]],
    "footprint": [[70, 24.99], [110, 24.99], [110, 79.99], [70, 79.99]]}
    `
  stderr = """
    lots: lot A-1 has less than the minimum area
    lots: lot A-2 has its house in a setback, or outside the lot

    """
  with_tool(() => {
    expect run_keeping(site_file(suburb_rules, [forty()], blocks), lots)
      == CommandResult { exit_code: 1, stderr }
  })
}

test "an overlap names both" with scenarios {
  blocks = `
    {"name": "A",
    "outline": [[0, 0], [300, 0], [300, 120], [0, 120]], "not_street": [1, 2, 3],
    "tracts": [{"name": "Park",
    "outline": [[59.99, 0], [159.99, 0], [159.99, 120], [59.99, 120]]}]}
    `
  lots = `
    {"id": "A-1", "block": "A", "house": "Forty",
    "outline": [[0, 0], [60, 0], [60, 120], [0, 120]]}
    `
  stderr = """
    lots: tract Park overlaps lot A-1
    lots: lot A-1 overlaps tract Park

    """
  with_tool(() => {
    expect run_keeping(site_file(suburb_rules, [forty()], blocks), lots)
      == CommandResult { exit_code: 1, stderr }
  })
}

test "a broken cap names the type" with scenarios {
  blocks = `
    {"name": "A", "outline": [[0, 0], [300, 0], [300, 120], [0, 120]], "not_street": [1, 2, 3]}
    `
  lots = `
    {"id": "A-1", "block": "A", "house": "Forty",
    "outline": [[0, 0], [60, 0], [60, 120], [0, 120]]},
    {"id": "A-2", "block": "A", "house": "Forty",
    "outline": [[60, 0], [120, 0], [120, 120], [60, 120]]}
    `
  stderr = """
    lots: house type Forty is on 2 kept lots, and its cap is 1

    """
  with_tool(() => {
    expect run_keeping(site_file(suburb_rules, [forty(cap: 1), fifty], blocks), lots)
      == CommandResult { exit_code: 1, stderr }
  })
}

test "a clockwise lot that misses its street by rounding is moved onto it" with scenarios {
  block = `
    {"name": "A", "outline": [[0, 0], [12, 0], [12, 30], [0, 30]], "not_street": [1, 2, 3]}
    `
  lot = `
    {"id": "Sold", "block": "A", "house": "Cottage",
    "outline": [[0, 0.002], [0, 30], [12, 30], [12, 0.002]]}
    `
  site = site_file(meadow_rules, [cottage(100)], block)
  stdout = """
    Lot   House    Corner  Frontage    Area  Outline
    Sold  Cottage            12.000  360.00  0,0 0,30 12,30 12,0

    House    Homes  Cap  Achieved  Wanted
    Cottage      1    -    100.0%  100.0%

    1 home. Lots cover 360.00, and 0.00 is left over.

    """
  with_tool(() => { expect run_keeping(site, lot) == CommandResult { stdout } })
}
