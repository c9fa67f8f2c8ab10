// Why land is left over.
import server/scenarios { CommandResult, run_command }
import ../main { with_tool }
import ./files { block_a, forty, site_file, suburb_rules }

test "a cap is the reason if it keeps just a part of the land empty" with scenarios {
  outline = "[[0, 0], [300, 0], [500, -150], [700, -400], [710, -390], [300, 110], [0, 110]]"
  site = site_file(suburb_rules, [forty(cap: 0)], block_a(outline, [3, 4, 5, 6]))
  stdout = """
    Leftover in  Reason            Area  Outline
    A            caps reached  49550.00  0,0 300,0 500,-150 700,-400 710,-390 300,110 0,110

    House  Homes  Cap  Achieved  Wanted
    Forty      0    0      0.0%  100.0%

    0 homes. Lots cover 0.00, and 49550.00 is left over.

    """
  with_tool(() => {
    expect run_command("-", input: site) == CommandResult { stdout }
  })
}

test "a cap isn't the reason if no part of the land holds a house" with scenarios {
  outline = "[[0, 0], [300, 0], [500, -150], [510, -135], [300, 70], [0, 70]]"
  site = site_file(suburb_rules, [forty(cap: 0)], block_a(outline, [2, 3, 4, 5]))
  stdout = """
    Leftover in  Reason             Area  Outline
    A            no house fits  30600.00  0,0 300,0 500,-150 510,-135 300,70 0,70

    House  Homes  Cap  Achieved  Wanted
    Forty      0    0      0.0%  100.0%

    0 homes. Lots cover 0.00, and 30600.00 is left over.

    """
  with_tool(() => {
    expect run_command("-", input: site) == CommandResult { stdout }
  })
}
