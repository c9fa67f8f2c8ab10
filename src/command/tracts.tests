// Land that's set aside.
import server/scenarios { CommandResult, run_command }
import ../main { with_tool }
import ./files { forty, site_file, suburb_rules }

test "a tract is listed as it was given, and isn't leftover land" with scenarios {
  block = `
    {"name": "A", "outline": [[0, 0], [110, 0], [110, 120], [0, 120]], "not_street": [2],
    "tracts": [{"name": "Park", "outline": [[110, 120], [110, 0], [60, 0], [60, 120]]}]}
    `
  expected = """
    Lot  House  Corner  Frontage     Area  Outline
    A-1  Forty  yes       60.000  7200.00  0,0 60,0 60,120 0,120

    Tract  Block     Area  Outline
    Park   A      6000.00  110,120 110,0 60,0 60,120

    House  Homes  Cap  Achieved  Wanted
    Forty      1    -    100.0%  100.0%

    1 home. Lots cover 7200.00, tracts cover 6000.00, and 0.00 is left over.

    """
  with_tool(() => {
    expect run_command("-", input: site_file(suburb_rules, [forty()], block))
      == CommandResult { stdout: expected }
  })
}

test "a tract that only touches the outline at a point is refused" with scenarios {
  block = `
    {"name": "A", "outline": [[0, 0], [660, 0], [660, 320], [0, 320]],
    "tracts": [{"name": "Pond", "outline": [[330, 0], [400, 160], [260, 160]]}]}
    `
  stderr = "lots: tract Pond has no access, since it shares no stretch of its block's outline\n"
  with_tool(() => {
    expect run_command("-", input: site_file(suburb_rules, [forty()], block))
      == CommandResult { exit_code: 1, stderr }
  })
}
