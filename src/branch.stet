// The branch that one side took: the label of each arm that it entered, in order.

pub type Branch { entries: List<Entry> }

data Entry { label: Text, times: Size }

pub fn Branch.new() -> Branch { Branch { entries: [] } }

pub fn Branch.enter(edit self, label: Str) {
  claim @labels() == (old self).labels() + [label.bytes]

  if edit @entries.last() is some(last) and last.label == label {
    last.times += 1
  } else {
    @entries.push(Entry { label, times: 1 })
  }
}

// Goes on with the labels of a later branch.
pub fn Branch.append(edit self, later: Branch) {
  claim @labels() == (old self).labels() + later.labels()

  for entry in later.entries {
    for _ in 0..entry.times { @enter(entry.label) }
  }
}

// Returns text such as "cut; bench x2", or "none" if no arm was entered.
pub fn Branch.text(self) -> Text {
  if @entries.is_empty() { return "none" }

  @entries
    .map(entry => if entry.times == 1 { copy entry.label } else { "{entry.label} x{entry.times}" })
    .join("; ")
}

// The labels that were entered, with each repeat written out.
pub spec fn Branch.labels(self) -> [[u8]] {
  opaque
  @entries.flat_map(entry => range_list(0, entry.times).map(_ => entry.label.bytes))
}
