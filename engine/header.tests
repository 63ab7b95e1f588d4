import ../drive { SimulatedDisk }

with Drive = SimulatedDisk.new()

fn numbered(generation: u64) -> Header { Header { generation, log_pages: 4, sealed_through: -5 } }

test "any header reads back the same" (header: Header) {
  expect recover() is none
  save(header)
  expect recover() == header
}

test "a crash leaves the old header or the new one, in both copies" {
  save(numbered(1))
  Drive.fail_after(each(0..4))
  expect save(numbered(2)) fails :failed
  Drive.cut_power(u64(each(0..6)))
  found = recover()
  expect found == numbered(1) or found == numbered(2)

  Drive.damage(each(0, 1), 16)
  expect recover() == found
}

test "one damaged copy is mended, and two are reported" {
  save(numbered(1))
  for page in [0, 1, 0] {
    Drive.damage(u32(page), 16)
    expect recover() == numbered(1)
  }

  Drive.damage(0, 16)
  Drive.damage(1, 16)
  expect recover() fails Damaged { page: 0 }
}
