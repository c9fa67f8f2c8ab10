// How narrow the way from a lot's frontage to its house may be.
import server/scenarios { CommandResult, run_command }
import ../main { with_tool }
import ./files { block_a, plain_house, plain_rules, site_file }

test "land that only holds a house behind a neck is left over" with scenarios {
  outline = "[[0, 0], [12, 0], [12, 4], [2.499, 4], [2.499, 8], [12, 8], [12, 32], [0, 32]]"
  site = site_file(plain_rules, [plain_house], block_a(outline, [1, 2, 3, 4, 5, 6, 7]))
  stdout = """
    Leftover in  Reason           Area  Outline
    A            no house fits  345.99  0,0 12,0 12,4 2.499,4 2.499,8 12,8 12,32 0,32

    House    Homes  Cap  Achieved  Wanted
    Cottage      0    -      0.0%  100.0%

    0 homes. Lots cover 0.00, and 345.99 is left over.

    """
  with_tool(() => {
    expect run_command("-", input: site) == CommandResult { stdout }
  })
}

test "a neck may be exactly a quarter of the minimum frontage" with scenarios {
  outline = "[[0, 0], [12, 0], [12, 4], [2.5, 4], [2.5, 8], [12, 8], [12, 32], [0, 32]]"
  site = site_file(plain_rules, [plain_house], block_a(outline, [1, 2, 3, 4, 5, 6, 7]))
  stdout = """
    Lot  House    Corner  Frontage    Area  Outline
    A-1  Cottage            12.000  346.00  0,0 12,0 12,4 2.5,4 2.5,8 12,8 12,32 0,32

    House    Homes  Cap  Achieved  Wanted
    Cottage      1    -    100.0%  100.0%

    1 home. Lots cover 346.00, and 0.00 is left over.

    """
  with_tool(() => {
    expect run_command("-", input: site) == CommandResult { stdout }
  })
}

test "a neck may be behind the house" with scenarios {
  outline = "[[0, 0], [12, 0], [12, 22], [1, 22], [1, 24], [12, 24], [12, 27], [0, 27]]"
  site = site_file(plain_rules, [plain_house], block_a(outline, [1, 2, 3, 4, 5, 6, 7]))
  stdout = """
    Lot  House    Corner  Frontage    Area  Outline
    A-1  Cottage            12.000  302.00  0,0 12,0 12,22 1,22 1,24 12,24 12,27 0,27

    House    Homes  Cap  Achieved  Wanted
    Cottage      1    -    100.0%  100.0%

    1 home. Lots cover 302.00, and 0.00 is left over.

    """
  with_tool(() => {
    expect run_command("-", input: site) == CommandResult { stdout }
  })
}
