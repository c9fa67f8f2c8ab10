// Which house --upsize gives each lot.
import server/scenarios { CommandResult, run_command }
import ../main { with_tool }
import ./files {
  cottage, family, fifty, forty, house, meadow_rules, run_keeping, site_file, sixty, suburb_rules,
  villa,
}

fn with_three_sizes(blocks: Str, drainage: Str = "") -> Text {
  site_file(suburb_rules, [forty(8), fifty, sixty], blocks, drainage)
}

test "each lot gets the largest house that fits, but only with --upsize" with scenarios {
  blocks = `
    {"name": "A", "outline": [[0, 0], [70, 0], [70, 120], [0, 120]], "not_street": [1, 2, 3]},
    {"name": "B",
    "outline": [[200, 0], [269.9, 0], [269.9, 120], [200, 120]], "not_street": [1, 2, 3]},
    {"name": "C",
    "outline": [[400, 0], [459, 0], [459, 120], [400, 120]], "not_street": [1, 2, 3]}
    `
  stdout = """
    Lot  House  Corner  Frontage     Area  Outline
    A-1  Sixty            70.000  8400.00  0,0 70,0 70,120 0,120
    B-1  Fifty            69.900  8388.00  200,0 269.9,0 269.9,120 200,120
    C-1  Forty            59.000  7080.00  400,0 459,0 459,120 400,120

    House  Homes  Cap  Achieved  Wanted
    Forty      1    -     33.3%   80.0%
    Fifty      1    -     33.3%   10.0%
    Sixty      1    -     33.3%   10.0%

    3 homes. Lots cover 23868.00, and 0.00 is left over.

    """
  without = """
    Lot  House  Corner  Frontage     Area  Outline
    A-1  Forty            70.000  8400.00  0,0 70,0 70,120 0,120
    B-1  Forty            69.900  8388.00  200,0 269.9,0 269.9,120 200,120
    C-1  Forty            59.000  7080.00  400,0 459,0 459,120 400,120

    House  Homes  Cap  Achieved  Wanted
    Forty      3    -    100.0%   80.0%
    Fifty      0    -      0.0%   10.0%
    Sixty      0    -      0.0%   10.0%

    3 homes. Lots cover 23868.00, and 0.00 is left over.

    """
  with_tool(() => {
    expect run_command("- --upsize", input: with_three_sizes(blocks)) == CommandResult { stdout }
    expect run_command("-", input: with_three_sizes(blocks)) == CommandResult { stdout: without }
  })
}

test "the largest house is the one with the most area" with scenarios {
  houses = [forty(8), house("Wide", 60.0, 45, 1), house("Long", 45.0, 70, 1)]
  blocks = `
    {"name": "A", "outline": [[0, 0], [70, 0], [70, 120], [0, 120]], "not_street": [1, 2, 3]},
    {"name": "B",
    "outline": [[200, 0], [270, 0], [270, 110], [200, 110]], "not_street": [1, 2, 3]}
    `
  stdout = """
    Lot  House  Corner  Frontage     Area  Outline
    A-1  Long             70.000  8400.00  0,0 70,0 70,120 0,120
    B-1  Wide             70.000  7700.00  200,0 270,0 270,110 200,110

    House  Homes  Cap  Achieved  Wanted
    Forty      0    -      0.0%   80.0%
    Wide       1    -     50.0%   10.0%
    Long       1    -     50.0%   10.0%

    2 homes. Lots cover 16100.00, and 0.00 is left over.

    """
  with_tool(() => {
    expect run_command("- --upsize", input: site_file(suburb_rules, houses, blocks))
      == CommandResult { stdout }
  })
}

test "of two larger types the first listed wins, and a type with no share never does"
    with scenarios {
  houses = [
    forty(8),
    house("Square", 54.0, 50, 1),
    house("Wide", 60.0, 45, 1),
    house("Spare", 60.0, 65, 0),
  ]
  blocks = `
    {"name": "A", "outline": [[0, 0], [70, 0], [70, 120], [0, 120]], "not_street": [1, 2, 3]}
    `
  stdout = """
    Lot  House   Corner  Frontage     Area  Outline
    A-1  Square            70.000  8400.00  0,0 70,0 70,120 0,120

    House   Homes  Cap  Achieved  Wanted
    Forty       0    -      0.0%   80.0%
    Square      1    -    100.0%   10.0%
    Wide        0    -      0.0%   10.0%
    Spare       0    -      0.0%    0.0%

    1 home. Lots cover 8400.00, and 0.00 is left over.

    """
  with_tool(() => {
    expect run_command("- --upsize", input: site_file(suburb_rules, houses, blocks))
      == CommandResult { stdout }
  })
}

test "a lot doesn't change to a type of the same area" with scenarios {
  houses = [house("Wide", 55.0, 40, 1), forty(9)]
  blocks = `
    {"name": "A", "outline": [[0, 0], [70, 0], [70, 120], [0, 120]], "not_street": [1, 2, 3]}
    `
  stdout = """
    Lot  House  Corner  Frontage     Area  Outline
    A-1  Forty            70.000  8400.00  0,0 70,0 70,120 0,120

    House  Homes  Cap  Achieved  Wanted
    Wide       0    -      0.0%   10.0%
    Forty      1    -    100.0%   90.0%

    1 home. Lots cover 8400.00, and 0.00 is left over.

    """
  with_tool(() => {
    expect run_command("- --upsize", input: site_file(suburb_rules, houses, blocks))
      == CommandResult { stdout }
  })
}

test "a larger house keeps a corner lot's setbacks" with scenarios {
  blocks = `
    {"name": "A", "outline": [[0, 0], [140, 0], [140, 120], [0, 120]], "not_street": [1, 2]}
    `
  stdout = """
    Lot  House  Corner  Frontage     Area  Outline
    A-1  Fifty  yes       75.000  9000.00  75,120 0,120 0,0 75,0
    A-2  Fifty            65.000  7800.00  75,0 140,0 140,120 75,120

    House  Homes  Cap  Achieved  Wanted
    Forty      0    -      0.0%   80.0%
    Fifty      2    -    100.0%   10.0%
    Sixty      0    -      0.0%   10.0%

    2 homes. Lots cover 16800.00, and 0.00 is left over.

    """
  with_tool(() => {
    expect run_command("- --upsize", input: with_three_sizes(blocks)) == CommandResult { stdout }
  })
}

test "a larger house keeps off a strip" with scenarios {
  strip = `{"outline": [[64, 0], [80, 0], [80, 120], [64, 120]]}`
  blocks = `
    {"name": "A", "outline": [[0, 0], [80, 0], [80, 120], [0, 120]], "not_street": [1, 2, 3]}
    `
  stdout = """
    Lot  House  Corner  Frontage     Area  Outline
    A-1  Fifty            80.000  9600.00  0,0 80,0 80,120 0,120

    House  Homes  Cap  Achieved  Wanted
    Forty      0    -      0.0%   80.0%
    Fifty      1    -    100.0%   10.0%
    Sixty      0    -      0.0%   10.0%

    1 home. Lots cover 9600.00, and 0.00 is left over.

    """
  with_tool(() => {
    expect run_command("- --upsize", input: with_three_sizes(blocks, strip))
      == CommandResult { stdout }
  })
}

test "the JSON has the larger house's corners, and the mix that results" with scenarios {
  houses = [forty(9), sixty]
  blocks = `
    {"name": "A", "outline": [[0, 0], [70, 0], [70, 110], [0, 110]], "not_street": [1, 2, 3]}
    `
  stdout = `
    {
      "lots": [
        {"id":"A-1","block":"A","house":"Sixty","is_corner":false,"frontage":70.000,"area":7700.00,"outline":[[0.000,0.000],[70.000,0.000],[70.000,110.000],[0.000,110.000]],"footprint":[[5.000,25.000],[65.000,25.000],[65.000,90.000],[5.000,90.000]]}
      ],
      "leftovers": [],
      "mix": [
        {"house":"Forty","count":0,"wanted_percent":90.0,"percent":0.0},
        {"house":"Sixty","count":1,"wanted_percent":10.0,"percent":100.0}
      ],
      "homes": 1,
      "lot_area": 7700.00,
      "leftover_area": 0.00
    }

    `
  with_tool(() => {
    expect run_command("- --upsize --format json", input: site_file(suburb_rules, houses, blocks))
      == CommandResult { stdout }
  })
}

test "the picture shows the larger house, and the mix that results" with scenarios {
  block =
    `{"name": "A", "outline": [[0, 0], [70, 0], [70, 140], [0, 140]], "not_street": [1, 2, 3]}`
  with_tool(() => {
    picture = run_command("- --upsize -f svg", input: with_three_sizes(block)).stdout

    // A unit is 10 pixels, and the street is at y = 1430.
    expect picture.contains("'80.00,1180.00 680.00,1180.00 680.00,530.00 80.00,530.00'")
    expect picture.contains(">Forty: 0 (0.0%, ") and picture.contains(">Sixty: 1 (100.0%, ")
  })
}

test "a kept lot keeps its house with --upsize, whether or not it has a footprint" with scenarios {
  block = `
    {"name": "A", "outline": [[0, 0], [140, 0], [140, 120], [0, 120]], "not_street": [1, 2, 3]}
    `
  footprint = each("", `, "footprint": [[15, 25], [55, 25], [55, 80], [15, 80]]`)
  lot = `{"id": "Sold", "block": "A", "house": "Forty", "outline": [[0, 0], [70, 0], [70, 120], [0, 120]]`
  with_tool(() => {
    printed = run_keeping(with_three_sizes(block), "{lot}{footprint}}", " --upsize").stdout
    expect printed.contains("\nSold  Forty ") and printed.contains("\nA-1   Sixty ")
  })
}

test "the first new lot gets a capped type, and the next one the next largest" with scenarios {
  blocks = `
    {"name": "A", "outline": [[0, 0], [18, 0], [18, 30], [0, 30]], "not_street": [1, 2, 3]},
    {"name": "B", "outline": [[50, 0], [68, 0], [68, 30], [50, 30]], "not_street": [1, 2, 3]},
    {"name": "C",
    "outline": [[100, 0], [118, 0], [118, 30], [100, 30]], "not_street": [1, 2, 3]}
    `
  lot = `
    {"id": "Sold", "block": "A", "house": "Cottage",
    "outline": [[0, 0], [18, 0], [18, 30], [0, 30]]}
    `
  site = site_file(meadow_rules, [cottage(98), family(1), villa(1, cap: 1)], blocks)
  stdout = """
    Lot   House    Corner  Frontage    Area  Outline
    Sold  Cottage            18.000  540.00  0,0 18,0 18,30 0,30
    B-1   Villa              18.000  540.00  50,0 68,0 68,30 50,30
    C-1   Family             18.000  540.00  100,0 118,0 118,30 100,30

    House    Homes  Cap  Achieved  Wanted
    Cottage      1    -     33.3%   98.0%
    Family       1    -     33.3%    1.0%
    Villa        1    1     33.3%    1.0%

    3 homes. Lots cover 1620.00, and 0.00 is left over.

    """
  with_tool(() => {
    expect run_keeping(site, lot, " --upsize") == CommandResult { stdout }
  })
}
