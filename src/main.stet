// Reads a site, lays out its lots, and prints the plan.
import cli
import io
import system
import ./drawing
import ./fixing
import ./input
import ./layout
import ./report { Report }

// Divides blocks of land into house lots.
data Options {
  site: cli.FileOrDash,    // the site, in JSON, or - for standard input
  format: Format = :text,  // how to print the plan
  keep: cli.File?,         // a plan in JSON, whose lots stay as they are
  upsize: Bool,            // give each new lot the largest house that it can have
}

type Format = text | json | svg

Options is cli.Cli {
  site as "SITE", format as "-f --format", keep as "--keep FILE"
}

// Only a plan that the layout returned for this site, and so has audited, is ever shown.
claim before Report.new(given, shown) { layout.subdivide(given, _) returned shown }
claim before drawing.draw(given, shown) { layout.subdivide(given, _) returned shown }

// No site is laid out unless its tracts and kept lots have been checked.
claim before layout.subdivide(given, _) { fixing.fix returned given }

fn complain(exit_code: u8, message: Str) -> u8 {
  io.report(exit_code, "lots: {system.unquoted_line(message)}")
}

// `cli` takes an option's last value, which would drop the lots of an earlier file. Its own check
// would refuse other repeats too, and with a List, the help would say that this one is allowed.
fn is_keep_repeated() -> Bool {
  words = Env.args()
  options = words[..words.find_where(word => word == "--") else words.size]
  options.count(word => word == "--keep" or word.starts_with("--keep=")) > 1
}

fn main() -> u8 {
  options = cli.read<Options>("lots") catch e { return cli.report(e) }
  if is_keep_repeated() {
    return cli.report(cli.invalid("lots", "--keep can be given only once"))
  }

  source = io.reader_or_stdin(options.site.path()).read_all() catch e { return complain(2, "{e}") }
  var kept_source: List<u8>? = none
  if options.keep is some(file) {
    kept_source = io.read(file.path()) catch e { return complain(2, "{e}") }
  }

  drawn = input.read_site(source) catch e { return complain(1, e.message) }
  requests = kept_source.map(bytes => input.read_kept(bytes)) catch e {
    return complain(1, "in the kept lots, {e.message}")
  }

  given = fixing.fix(drawn, requests else []) catch faults {
    for line in faults.lines() { _ = complain(1, line) }
    return 1
  }

  proposed = layout.subdivide(given, options.upsize)
  output = match options.format {
    :text => Report(given, proposed).text()
    :json => Report(given, proposed).json()
    :svg => drawing.draw(given, proposed)
  }

  io.with_stdout(add => add(output)) catch e { return complain(3, "the output is incomplete: {e}") }
  0
}
