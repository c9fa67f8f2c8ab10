// Where a house may stand on its lot, and finding room for it.
import server/scenarios { CommandResult, run_command }
import ../main { with_tool }
import ./files {
  Rules, Setbacks, block_a, cottage, family, meadow_rules, plain_house, plain_rules, run_keeping,
  site_file, villa,
}

test "a strip counts toward a lot's area" with scenarios {
  strip = `{"outline": [[0, 20], [10, 20], [10, 28], [0, 28]]}`
  outline = "[[0, 0], [10, 0], [10, 28], [0, 28]]"
  site = site_file(plain_rules, [plain_house], block_a(outline, [1, 2, 3]), strip)
  stdout = """
    Lot  House    Corner  Frontage    Area  Outline
    A-1  Cottage            10.000  280.00  0,0 10,0 10,28 0,28

    House    Homes  Cap  Achieved  Wanted
    Cottage      1    -    100.0%  100.0%

    1 home. Lots cover 280.00, and 0.00 is left over.

    """
  with_tool(() => {
    expect run_command("-", input: site) == CommandResult { stdout }
  })
}

test "a wedge has no rear setback" with scenarios {
  rules = Rules { ..plain_rules, min_area: 0, setbacks: Setbacks { front: 2, side: 1.0, rear: 20 } }
  outline = "[[0, 0], [20, 0], [10, 26]]"
  site = site_file(rules, [plain_house], block_a(outline, [1, 2]))
  stdout = """
    Lot  House    Corner  Frontage    Area  Outline
    A-1  Cottage            20.000  260.00  0,0 20,0 10,26

    House    Homes  Cap  Achieved  Wanted
    Cottage      1    -    100.0%  100.0%

    1 home. Lots cover 260.00, and 0.00 is left over.

    """
  with_tool(() => {
    expect run_command("-", input: site) == CommandResult { stdout }
  })
}

test "a house that only fits partway back on a tapering lot is found" with scenarios {
  outline = "\"outline\": [[0, 0], [10, 0], [15, 26], [-4, 39]]"
  block = "\{\"name\": \"A\", {outline}, \"not_street\": [1, 2, 3]}"
  lot = "\{\"id\": \"A-1\", \"block\": \"A\", \"house\": \"Family\", {outline}}"
  stdout = """
    Lot  House   Corner  Frontage    Area  Outline
    A-1  Family            10.000  474.50  0,0 10,0 15,26 -4,39

    House    Homes  Cap  Achieved  Wanted
    Cottage      0    -      0.0%   70.0%
    Family       1    -    100.0%   30.0%

    1 home. Lots cover 474.50, and 0.00 is left over.

    """
  with_tool(() => {
    site = site_file(meadow_rules, [cottage(), family()], block)
    expect run_command("- --upsize", input: site) == CommandResult { stdout }
    expect run_keeping(site, lot) == CommandResult { stdout }
    alone = run_command("-", input: site_file(meadow_rules, [family()], block)).stdout
    expect alone.contains("\nA-1  Family ")
    expect alone.ends_with("1 home. Lots cover 474.50, and 0.00 is left over.\n")
  })
}

test "a kept lot has room for a house that only fits between two ditches" with scenarios {
  ditches = `{"line": [[-2, 34], [5, 4]], "width": 1}, {"line": [[0, 20], [11, 27]], "width": 3}`
  block = `{"name": "A", "outline": [[0, 0], [17, 0], [17, 39], [0, 39]], "not_street": [1, 2, 3]}`
  lot = `
    {"id": "A-1", "block": "A", "house": "Family", "outline": [[0, 0], [17, 0], [17, 39], [0, 39]]}
    `
  stdout = """
    Lot  House   Corner  Frontage    Area  Outline
    A-1  Family            17.000  663.00  0,0 17,0 17,39 0,39

    House    Homes  Cap  Achieved  Wanted
    Cottage      0    -      0.0%   70.0%
    Family       1    -    100.0%   30.0%

    1 home. Lots cover 663.00, and 0.00 is left over.

    """
  with_tool(() => {
    site = site_file(meadow_rules, [cottage(), family()], block, ditches)
    expect run_keeping(site, lot) == CommandResult { stdout }
  })
}

test "a type with no share only goes where a wanted one doesn't fit" with scenarios {
  blocks = `
    {"name": "A", "outline": [[0, 0], [18, 0], [18, 30], [0, 30]], "not_street": [1, 2, 3]},
    {"name": "B", "outline": [[50, 0], [62, 0], [62, 30], [50, 30]], "not_street": [1, 2, 3]},
    {"name": "C",
    "outline": [[100, 0], [118, 0], [118, 30], [100, 30]], "not_street": [0, 1, 2, 3]}
    `
  site = site_file(meadow_rules, [cottage(0), villa(1)], blocks)
  stdout = """
    Lot  House    Corner  Frontage    Area  Outline
    A-1  Villa              18.000  540.00  0,0 18,0 18,30 0,30
    B-1  Cottage            12.000  360.00  50,0 62,0 62,30 50,30

    Leftover in  Reason       Area  Outline
    C            no street  540.00  100,0 118,0 118,30 100,30

    House    Homes  Cap  Achieved  Wanted
    Cottage      1    -     50.0%    0.0%
    Villa        1    -     50.0%  100.0%

    2 homes. Lots cover 900.00, and 540.00 is left over.

    """
  with_tool(() => {
    expect run_command("-", input: site) == CommandResult { stdout }
  })
}
