// Numbers the licenses that the log mentions, in order of their first mention. A license's number
// is its slot, which is short and dense whatever its id is.

pub type Slot = u32

pub type Roster {
  pub readonly licenses: List<u64> = [],  // By slot.

  // Ids are often issued in sequence. The first few slots, for which that holds, need no lookup.
  first: u64 = 0,
  in_sequence: u64 = 0,
  others: Map<u64, Slot> = Map(),
}
  claim @in_sequence <= @licenses.size <= 1 << 32
  claim every slot, license in @licenses {
    if slot < @in_sequence { license -% @first == slot } else { @others.has(license) }
  }
  claim every license, slot in @others { @licenses.get(slot) == license }

pub fn Roster.new() -> Roster { Roster {} }

pub inline fn Roster.slot_of(self, license: u64) -> Slot? {
  // A license never gets another one's slot, and never loses its own.
  claim if result is some(slot) {
    @licenses.get(slot) == license
  } else {
    not @licenses.has(license)
  }

  distance = license -% @first
  if distance < @in_sequence { u32(distance) } else { @others.get(license) }
}

// The license mustn't be there already.
pub fn Roster.add(edit self, license: u64) -> ignorable Slot {
  claim @licenses == old @licenses + [license]

  slot = u32(@licenses.size)
  if slot == 0 { @first = license }
  if slot == @in_sequence and license -% @first == @in_sequence {
    @in_sequence += 1
  } else {
    @others[license] = slot
  }

  @licenses.push(license)
  slot
}
