// These tests run the real main on a simulated machine, for its options, formats and exit codes.
// Those in command/ run it in the same way, with a file for each subject of the rules.
import json
import server/scenarios { CommandResult, run_command, start_command }
import ./command/files {
  Rules, block_a, cottage, house, meadow_rules, plain_rules, run_keeping, site_file,
}

fn lane(depth: Int = 25, not_street: [Int] = [1, 2], second_house: Str = "Oak") -> Text {
  houses = [house("Ash", 8.0, 10, 3, cap: 2), house(second_house, 12.0, 10, 1, cap: 1)]
  block = block_a("[[0, 0], [80, 0], [80, {depth}], [0, {depth}]]", not_street)
  site_file(Rules { ..plain_rules, min_area: 250 }, houses, block)
}

pub fn with_tool(scene: fn()) {
  scenarios.run(main, autostart: false, files: [("lane", lane())], scene)
}

test "the plan is printed as tables" with scenarios {
  expected = """
    Lot  House  Corner  Frontage    Area  Outline
    A-1  Ash    yes       14.000  350.00  14,25 0,25 0,0 14,0
    A-2  Ash              10.000  250.00  24,25 14,25 14,0 24,0
    A-3  Oak              14.000  350.00  38,25 24,25 24,0 38,0

    Leftover in  Reason           Area  Outline
    A            caps reached  1050.00  38,0 80,0 80,25 38,25

    House  Homes  Cap  Achieved  Wanted
    Ash        2    2     66.7%   75.0%
    Oak        1    1     33.3%   25.0%

    3 homes. Lots cover 950.00, and 1050.00 is left over.

    """
  with_tool(() => {
    expect run_command("lane") == CommandResult { stdout: expected }
    expect run_command("-", input: lane()) == CommandResult { stdout: expected }
  })
}

test "the JSON reads back as the report" with scenarios {
  given = input.read_site(lane())
  with_tool(() => {
    printed = run_command("lane --format json").stdout
    expect json.decode_strict<Report>(printed) == Report(given, layout.subdivide(given))
    expect printed.contains(
      `"footprint":[[5.000,5.000],[13.000,5.000],[13.000,15.000],[5.000,15.000]]`
    )
  })
}

test "the picture has each parcel and house, and escapes names" with scenarios {
  with_tool(() => {
    picture = run_command("- -f svg", input: lane(second_house: "<Oak>")).stdout
    expect picture.starts_with("<svg ") and picture.ends_with("</svg>\n")
    expect picture.count("<polygon") == 3 + 3 + 1 + 1  // lots, houses, the leftover and the block
    expect picture.contains("&lt;Oak&gt;: 1 (33.3%, wanted 25.0%)")
  })
}

test "a site where nothing fits is an answer, and not an error" with scenarios {
  with_tool(() => {
    run = run_command("-", input: lane(depth: 12))
    expect run.exit_code == 0 and run.stdout.contains("no house fits")
    expect run.stdout.ends_with("0 homes. Lots cover 0.00, and 960.00 is left over.\n")
  })
}

test "each mistake has its exit code" with scenarios {
  with_tool(() => {
    expect run_command("-", input: lane(not_street: [7]))
      == CommandResult { exit_code: 1, stderr: "lots: block A has no edge 7\n" }
    expect run_command("x")
      == CommandResult { exit_code: 2, stderr: "lots: \"x\": no such file or folder\n" }
    expect run_command("lane --format pdf").exit_code == 2
    expect run_command("--help").stdout.contains("usage")
  })
}

test "a misspelled field is refused, and named" with scenarios {
  block = `
    {"name": "A", "outline": [[0, 0], [12, 0], [12, 30], [0, 30]], "not_streets": [1, 2, 3]}
    `
  with_tool(() => {
    run = run_command("-", input: site_file(meadow_rules, [cottage(100)], block))
    expect run.exit_code == 1 and run.stdout == "" and run.stderr.contains("not_streets")
  })
}

test "a reader that goes away ends the tool with 141" with scenarios {
  with_tool(() => {
    process = start_command("lane")
    process.close_output()
    expect process.wait_for_exit(1m) == 141
  })
}

test "a file of kept lots may be missing, malformed or empty" with scenarios {
  with_tool(() => {
    expect run_command("- --keep x", input: "no site")
      == CommandResult { exit_code: 2, stderr: "lots: \"x\": no such file or folder\n" }
    malformed = run_keeping(lane(), "7")
    expect malformed.exit_code == 1 and malformed.stdout == ""
    expect malformed.stderr.starts_with(`lots: in the kept lots, "lots[0]"`)
    expect run_keeping(lane(), "") == run_command("lane")
  })
}

test "a second --keep is refused" with scenarios {
  lot = `
    {"id": "First", "block": "A", "house": "Cottage",
    "outline": [[40, 0], [52, 0], [52, 30], [40, 30]]}
    `
  other = `
    {"id": "Second", "block": "A", "house": "Cottage",
    "outline": [[60, 0], [72, 0], [72, 30], [60, 30]]}
    `
  site = site_file(
    Rules { ..meadow_rules, min_corner_frontage: 20 },
    [cottage()],
    block_a("[[0, 0], [100, 0], [100, 30], [0, 30]]", [1, 2]),
  )
  with_tool(() => {
    scenarios.write_file("a.json", "\{\"lots\": [{lot}]}")
    scenarios.write_file("b.json", "\{\"lots\": [{other}]}")
    run = run_command(
      each("- --keep a.json --keep b.json", "--keep=a.json - --keep a.json"),
      input: site,
    )
    expect run.exit_code == 2 and run.stdout == ""
    expect run.stderr.contains("--keep can be given only once")
    expect run_command("lane -f svg --format json") == run_command("lane -f json")
  })
}
