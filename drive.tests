with Drive = SimulatedDisk.new(capacity: 4)

fn page_of(byte: u8) -> List<u8> { List.filled(page_size, byte) }

fn read(page: PageNumber) -> List<u8> {
  var bytes = page_of(0xee)
  Drive.read(page, edit bytes)
  bytes
}

test "a page reads as zeros until it's written" {
  Drive.write(2, page_of(5))
  expect read(1) == page_of(0) and read(2) == page_of(5) and read(3) == page_of(0)
  expect Drive.write(4, page_of(5)) fails :full
  expect (Drive.reads, Drive.writes, Drive.size()) == (3, 1, 3)
}

test "a power cut keeps, loses or tears a write, unless it was flushed" {
  var outcomes = Set<(Bool, Bool)>()
  for seed in 0..20 {
    Drive.write(0, page_of(1))
    Drive.write(1, page_of(1))
    Drive.flush()
    Drive.write(1, page_of(2))
    Drive.cut_power(u64(seed))
    expect read(0) == page_of(1)
    outcomes.add((read(1).has(1), read(1).has(2)))
  }

  expect outcomes == Set.of([(true, false), (false, true), (true, true)])
}

test "only the write during which the disk goes down can reach it" {
  Drive.fail_after(1)
  Drive.write(0, page_of(1))
  expect Drive.write(1, page_of(1)) fails :failed
  expect Drive.write(2, page_of(1)) fails :failed
  expect Drive.flush() fails :failed
  expect read(0) fails :failed
  Drive.resume()
  expect read(0) == page_of(1) and read(1) == page_of(1) and read(2) == page_of(0)
}

test "damage changes one byte" {
  Drive.damage(1, 9)
  expect read(1).find(0xff) == 9 and read(1).count(byte => byte != 0) == 1
}
