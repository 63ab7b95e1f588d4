import ../drive { SimulatedDisk }

with Drive = SimulatedDisk.new()

fn numbered(generation: u64) -> Header { Header { generation, log_pages: 4, sealed_through: -5 } }

fn mended() -> Header? {
  copies = try recover(4)
  copies.mend(copies.trusted)
  copies.trusted
}

test "any header reads back the same" (header: Header) {
  expect mended() is none
  save(header)
  expect mended() == header
}

test "a crash leaves the old header or the new one, in both copies" {
  save(numbered(1))
  Drive.fail_after(each(0..4))
  expect save(numbered(2)) fails :failed
  Drive.cut_power(u64(each(0..6)))
  found = mended()
  expect found == numbered(1) or found == numbered(2)

  Drive.damage(each(0, 1), 16)
  expect mended() == found
}

test "one damaged copy is mended, and two are reported" {
  save(numbered(1))
  for page in [0, 1, 0] {
    Drive.damage(u32(page), 16)
    expect mended() == numbered(1)
  }

  Drive.damage(0, 16)
  Drive.damage(1, 16)
  expect mended() fails Damaged { page: 0 }
}

test "a commit is only relied on once it's confirmed" {
  next = Header { ..numbered(1), commits: 1 }
  save(numbered(1))
  announce(next)
  expect recover(4)?.trusted == numbered(1)
  confirm(next)
  expect recover(4)?.trusted == next
}
