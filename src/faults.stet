// Collects what's wrong with a site's tracts and kept lots, so that one run can report it all.

// The faults of each lot, tract or house type, by a label such as "tract Park".
pub type Faults { by_label: Map<Text, List<Text>> }

pub fn Faults.new() -> Faults { Faults { by_label: Map() } }

pub fn Faults.add(edit self, label: Str, fault: Str) {
  @by_label.get_or_insert(label, []).push_unique(fault)
}

pub fn Faults.has(self, label: Str) -> Bool { @by_label.has(label) }
pub fn Faults.is_empty(self) -> Bool { @by_label.is_empty() }

pub fn Faults.lines(self) -> List<Text> {
  @by_label.map((label, faults) => "{label} {faults.join(", and ")}")
}
