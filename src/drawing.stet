// Draws a plan as an SVG picture, with north up.
import markup
import vectors
import ./geometry { Bounds, Point }
import ./plan { Lot, Plan }
import ./report { Report }
import ./site { Site, Strip, Tract }

// Sizes in the picture, in pixels.
const map_size = 1400.0
const margin = 30.0
const legend_line = 26.0
const least_width = 700.0

const leftover_color = "#b5cfa0"
const kept_color = "#f6d9a8"
const tract_color = "#5fae6b"

const colors: List<Text> = [
  "#e69f00", "#009e73", "#cc79a7", "#d55e00", "#7a68c4", "#b8a900", "#8c613c", "#1b5e7a",
]

fn color_of(kind: Int) -> Text { colors[kind % colors.size] }

// Maps the site onto the picture. `scale` is in pixels for each grid step.
data View { bounds: Bounds, scale: F64 }

fn View.x(self, point: Point) -> F64 { margin + F64(point.x - @bounds.left) * @scale }
fn View.y(self, point: Point) -> F64 { margin + F64(@bounds.top - point.y) * @scale }

fn View.points(self, points: [Point]) -> Text {
  points.map(point => "{@x(point).to_fixed(2)},{@y(point).to_fixed(2)}").join(" ")
}

fn View.polygon(self, ring: [Point], fill: Str, stroke: Str, stroke_width: F64) -> Html {
  "<polygon points='{@points(ring)}' fill='{fill}' stroke='{stroke}' stroke-width='{stroke_width}'/>\n"
}

fn View.strip(self, strip: Strip) -> Html {
  points = @points(strip.points)
  if strip.is_outline {
    return "<polygon points='{points}' fill='#3d9be0' fill-opacity='0.5'/>\n"
  }

  width = (F64(strip.width) * @scale).to_fixed(2)
  """
    <polyline points='{points}' fill='none' stroke='#3d9be0' stroke-opacity='0.5'
      stroke-width='{width}' stroke-linecap='round' stroke-linejoin='round'/>

    """
}

// `size_part` is the height of the words, as a part of the house's shorter wall.
fn View.house(self, lot: Lot, words: Str, size_part: F64) -> Html {
  corners = lot.house.corners
  size = size_part * @scale
    * F64(min(geometry.edge(corners, 0).length(), geometry.edge(corners, 1).length()))
  x = (@x(corners[0]) + @x(corners[2])) / 2.0
  y = (@y(corners[0]) + @y(corners[2])) / 2.0 + size / 3.0
  """
    {@polygon(corners, color_of(lot.house.kind), "none", 0.0)}<text x='{x.to_fixed(2)}' y='{y.to_fixed(2)}'
      font-size='{size.to_fixed(2)}' text-anchor='middle' fill='white'>{words}</text>

    """
}

// The name goes in the middle of the widest level line across the tract, of those that are tried.
fn View.tract_name(self, tract: Tract) -> Html {
  bounds = Bounds.of(tract.outline)
  var spans = List<(F64, F64, F64)>()
  for tenths in [5, 3, 7, 1, 9] {
    y = F64(bounds.bottom) + F64((bounds.top - bounds.bottom) * tenths) / 10.0
    crossings = geometry.edges(tract.outline)
      .filter(line => (F64(line.from.y) > y) != (F64(line.to.y) > y))
      .map(line => F64(line.from.x) + line.vector().x * (y - F64(line.from.y)) / line.vector().y)
      .sorted_by(x => x)
    for ends in crossings.chunks(2) { spans.push((ends[0], ends[1], y)) }
  }

  (left, right, y) = spans.min_by(span => span.0 - span.1) else panic("a tract has some land")
  middle = Point.nearest(vectors.vec2((left + right) / 2.0, y))
  """
    <text x='{@x(middle).to_fixed(2)}' y='{(@y(middle) + 5.0).to_fixed(2)}' font-size='16'
      text-anchor='middle'>{tract.name}</text>

    """
}

fn label(x: F64, y: F64, words: Str) -> Html {
  "<text x='{x.to_fixed(2)}' y='{y.to_fixed(2)}' font-size='16'>{words}</text>\n"
}

pub fn draw(given: Site, proposed: Plan) -> Text {
  bounds = Bounds.of(given.blocks.flat_map(block => copy block.outline))
  scale = map_size / F64(max(bounds.right - bounds.left, bounds.top - bounds.bottom))
  view = View { bounds, scale }

  taken = given.kept_ids()
  var land = List<Html>(), houses = List<Html>(), names = List<Html>()
  for i, block in given.blocks {
    for leftover in proposed.blocks[i].leftovers {
      land.push(view.polygon(leftover.parcel.ring(), leftover_color, "#555", 0.7))
    }

    for tract in block.tracts {
      land.push(view.polygon(tract.outline, tract_color, "#555", 0.7))
      names.push(view.tract_name(tract))
    }

    // A kept house is labeled with its lot's whole id, and a new one with its number in the block.
    for kept in block.kept {
      land.push(view.polygon(kept.outline, kept_color, "#555", 0.7))
      houses.push(view.house(kept.lot, kept.id, min(0.45, 1.5 / F64(kept.id.char_count()))))
    }

    new_lots = proposed.blocks[i].lots[block.kept.size..]
    for position, number in report.free_numbers(block, taken, new_lots.size) {
      land.push(view.polygon(new_lots[position].parcel.ring(), "#fbf8ee", "#555", 0.7))
      houses.push(view.house(new_lots[position], "{number}", 0.45))
    }

    land.push(view.polygon(block.outline, "none", "#222", 1.5))
    top = block.outline.max_by(point => (point.y, -point.x)) else panic("a block has corners")
    names.push(label(view.x(top), view.y(top) - 6.0, block.name))
  }

  strips = given.strips.map(strip => view.strip(strip))
  map_height = F64(bounds.top - bounds.bottom) * scale + 2.0 * margin
  key = legend(Report(given, proposed), not taken.is_empty(), map_height)
  width = max(F64(bounds.right - bounds.left) * scale + 2.0 * margin, least_width).ceil()
  height = (map_height + F64(key.size + 1) * legend_line).ceil()
  picture: Html = """
    <svg xmlns='http://www.w3.org/2000/svg' width='{width}' height='{height}'
      viewBox='0 0 {width} {height}' font-family='sans-serif'>
    <rect width='{width}' height='{height}' fill='#e2e2e2'/>
    {land}{strips}{houses}{names}
    <rect y='{map_height.to_fixed(2)}' width='{width}' height='{height}' fill='white'/>
    {key}</svg>

    """
  picture.xml()
}

// Returns the legend's lines, which start at `top`.
fn legend(summary: Report, has_kept_lots: Bool, top: F64) -> List<Html> {
  var entries = List<(Text, Text)>()
  for kind, entry in summary.mix {
    words = "{entry.house}: {entry.count} ({entry.percent}%, wanted {entry.wanted_percent}%)"
    entries.push((color_of(kind), words))
  }

  if has_kept_lots { entries.push((kept_color, "Kept lots")) }
  if not summary.tracts.is_empty() { entries.push((tract_color, "Tracts")) }
  entries.append([
    (leftover_color, "Leftover land"),
    ("#9ccaea", "Drainage"),
    ("none", summary.summary()),
  ])
  List.filled_by(entries.size, i => {
    (color, words) = entries[i]
    y = top + F64(i + 1) * legend_line
    line: Html = """
      <rect x='{margin}' y='{(y - 14.0).to_fixed(2)}' width='16' height='16' fill='{color}'/>
      {label(margin + 24.0, y, words)}
      """
    line
  })
}
