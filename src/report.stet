// Turns a plan into what the user reads: names, and numbers in the site's own unit.
import json { Json }
import unicode
import ./frontage { frontage_on }
import ./geometry { Point }
import ./plan { Lot, Plan, Reason }
import ./site { Block, Site, Tract }

// One unit of a Measure is one grid step.
pub type Measure = Decimal(3)
pub type Area = Decimal(2)
pub type Percent = Decimal(1)
pub type Outline = List<(Measure, Measure)>

pub data Report is Json {
  lots: List<LotEntry>,
  tracts: List<TractEntry> = [],
  leftovers: List<LeftoverEntry>,
  mix: List<MixEntry>,
  homes: Int,
  lot_area: Area,
  tract_area: Area = 0.0,
  leftover_area: Area,
}

pub data LotEntry is Json {
  id: Text,
  block: Text,
  house: Text,
  is_corner: Bool,
  frontage: Measure,
  area: Area,
  outline: Outline,
  footprint: Outline,
}

pub data TractEntry is Json { name: Text, block: Text, area: Area, outline: Outline }
pub data LeftoverEntry is Json { block: Text, reason: Reason, area: Area, outline: Outline }

pub data MixEntry is Json {
  house: Text,
  count: Int,
  cap: Int?,
  wanted_percent: Percent,
  percent: Percent,
}

pub fn Report.new(given: Site, proposed: Plan) -> Report {
  // The mix that's reported is the mix of the lots that are listed.
  claim result.homes == result.lots.size and result.mix.size == given.houses.size
  claim every kind, house in given.houses {
    result.mix[kind].house == house.name
      and result.mix[kind].count == result.lots.count(lot => lot.house == house.name)
  }

  // That's also the plan's own mix, so a plan within its caps is reported within them.
  claim if given.has_distinct_house_names() and proposed.blocks.size == given.blocks.size {
    every kind in 0..given.houses.size { result.mix[kind].count == proposed.count_of(kind) }
  }

  var lots = List<LotEntry>(), leftovers = List<LeftoverEntry>()
  var in_lots = i128(0), left_over = i128(0)
  taken = given.kept_ids()
  for i, block in given.blocks {
    invariant if given.has_distinct_house_names() {
      every kind, house in given.houses {
        lots.count(lot => lot.house == house.name)
          == proposed.blocks[..i].sum(done => done.lots.count(lot => lot.house.kind == kind))
      }
    }

    numbers = free_numbers(block, taken, proposed.blocks[i].lots.size - block.kept.size)
    for position, lot in proposed.blocks[i].lots {
      invariant if given.has_distinct_house_names() {
        every kind, house in given.houses {
          lots.count(listed => listed.house == house.name)
            == proposed.blocks[..i].sum(done => done.lots.count(each => each.house.kind == kind))
              + proposed.blocks[i].lots[..position].count(each => each.house.kind == kind)
        }
      }

      (id, ring) = match block.kept.get(position) {
        some(kept) => (copy kept.id, copy kept.outline)
        none => (lot_id(block, numbers[position - block.kept.size]), lot.parcel.ring())
      }

      lots.push(lot_entry(given, block, id, ring, lot))
      in_lots += geometry.double_area(ring).abs()
    }

    for leftover in proposed.blocks[i].leftovers {
      land = leftover.parcel
      leftovers.push(LeftoverEntry {
        block: block.name,
        reason: leftover.reason,
        area: to_area(land.double_area()),
        outline: to_outline(land.ring()),
      })

      left_over += land.double_area()
    }
  }

  mix = given.houses.map(house => {
    count = lots.count(lot => lot.house == house.name)
    MixEntry {
      house: house.name,
      count,
      cap: house.cap,
      wanted_percent: to_percent(house.share, given.total_share()),
      percent: to_percent(count, lots.size),
    }
  })

  homes = lots.size
  Report {
    lots,
    tracts: given.blocks.flat_map(block => block.tracts.map(tract => tract_entry(block, tract))),
    leftovers,
    mix,
    homes,
    lot_area: to_area(in_lots),
    tract_area: to_area(
      given.blocks.sum(
        block => block.tracts.sum(tract => geometry.double_area(tract.outline).abs())
      )
    ),
    leftover_area: to_area(left_over),
  }
}

fn lot_id(block: Block, number: Int) -> Text { "{block.name}-{number}" }

// Returns the numbers for a block's new lots, which are the lowest whose ids aren't taken.
pub fn free_numbers(block: Block, taken: Set<Text>, count: Int) -> List<Int> {
  claim every i, number in result {
    not taken.has(lot_id(block, number)) and (i == 0 or result[i - 1] < number)
  }

  var numbers = List<Int>(), next = 1
  while numbers.size < count {
    if not taken.has(lot_id(block, next)) { numbers.push(next) }
    next += 1
  }

  numbers
}

fn lot_entry(given: Site, block: Block, id: Str, ring: [Point], lot: Lot) -> LotEntry {
  frontage = frontage_on(block, lot.parcel, lot.street, given.rules.min_frontage)
    else panic("a lot is on its street")
  LotEntry {
    id,
    block: block.name,
    house: given.houses[lot.house.kind].name,
    is_corner: lot.parcel.is_corner(block, given.rules.min_frontage),
    frontage: Measure.units(frontage.length()),
    area: to_area(geometry.double_area(ring).abs()),
    outline: to_outline(ring),
    footprint: to_outline(lot.house.corners),
  }
}

fn tract_entry(block: Block, tract: Tract) -> TractEntry {
  TractEntry {
    name: tract.name,
    block: block.name,
    area: to_area(geometry.double_area(tract.outline).abs()),
    outline: to_outline(tract.outline),
  }
}

fn to_outline(ring: [Point]) -> Outline {
  ring.map(point => (Measure.units(point.x), Measure.units(point.y)))
}

// An area is rounded down, so that a lot never looks larger than it is.
fn to_area(double_area: i128) -> Area {
  Area.units(Int(double_area * 100 / (2 * geometry.grid_per_unit * geometry.grid_per_unit)))
}

fn to_percent(part: Int, whole: Int) -> Percent {
  if whole == 0 { return 0.0 }
  Percent.from_ratio(part * 100, whole, :half_up) else panic("a part is at most the whole")
}

// Each lot, tract, leftover and house type is on a line of its own.
pub fn Report.json(self) -> Text {
  var members: List<Text> = ["\"lots\": {json_lines(@lots)}"]
  if not @tracts.is_empty() { members.push("\"tracts\": {json_lines(@tracts)}") }
  members.append([
    "\"leftovers\": {json_lines(@leftovers)}",
    "\"mix\": {json_lines(@mix)}",
    "\"homes\": {@homes}",
    "\"lot_area\": {@lot_area}",
  ])
  if not @tracts.is_empty() { members.push("\"tract_area\": {@tract_area}") }
  members.push("\"leftover_area\": {@leftover_area}")
  "\{\n  {members.join(",\n  ")}\n}\n"
}

fn json_lines<T: Json>(items: [T]) -> Text {
  if items.is_empty() { return "[]" }
  "[\n    {items.map(item => json.encode(item)).join(",\n    ")}\n  ]"
}

pub fn Report.text(self) -> Text {
  lots = section(
    ["Lot", "House", "Corner", "Frontage", "Area", "Outline"],
    [:left, :left, :left, :right, :right],
    @lots.map(lot => lot.cells()),
  )
  tracts = section(
    ["Tract", "Block", "Area", "Outline"],
    [:left, :left, :right],
    @tracts.map(tract => tract.cells()),
  )
  leftovers = section(
    ["Leftover in", "Reason", "Area", "Outline"],
    [:left, :left, :right],
    @leftovers.map(leftover => leftover.cells()),
  )
  mix = section(
    ["House", "Homes", "Cap", "Achieved", "Wanted"],
    [:left, :right, :right, :right, :right],
    @mix.map(entry => entry.cells()),
  )
  "{lots}{tracts}{leftovers}{mix}{@summary()}\n"
}

fn LotEntry.cells(self) -> List<Text> {
  corner = if @is_corner { "yes" } else { "" }
  [@id, @house, corner, "{@frontage}", "{@area}", outline_text(@outline)]
}

fn TractEntry.cells(self) -> List<Text> { [@name, @block, "{@area}", outline_text(@outline)] }

fn LeftoverEntry.cells(self) -> List<Text> {
  [@block, @reason.text, "{@area}", outline_text(@outline)]
}

fn MixEntry.cells(self) -> List<Text> {
  cap = if @cap is some(most) { "{most}" } else { "-" }
  [@house, "{@count}", cap, "{@percent}%", "{@wanted_percent}%"]
}

pub fn Report.summary(self) -> Text {
  tracts = if @tracts.is_empty() { "" } else { " tracts cover {@tract_area}," }
  homes = @homes.with_noun("home", "homes")
  "{homes}. Lots cover {@lot_area},{tracts} and {@leftover_area} is left over."
}

fn section(headings: List<Text>, alignments: [unicode.Align], rows: List<List<Text>>) -> Text {
  if rows.is_empty() {
    ""
  } else {
    unicode.format_table([copy headings] + rows, alignments) + "\n"
  }
}

fn outline_text(outline: Outline) -> Text {
  outline
    .map(((x, y)) => "{x.text().without_trailing_zeros()},{y.text().without_trailing_zeros()}")
    .join(" ")
}
