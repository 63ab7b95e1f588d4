import random
import ../drive { SimulatedDisk }

with Drive = SimulatedDisk.new()

const capacity = 8

fn record_of(size: Size, byte: u8) -> List<u8> { List.filled(size, byte) }

fn recover(generation: u64 = 1, saved: u64 = 0) -> (CommitLog, List<List<u8>>) {
  var records = List<List<u8>>()
  log = CommitLog.recover(generation, capacity, saved, record => records.push(copy record))
  (log, records)
}

fn recovered(generation: u64 = 1) -> List<List<u8>> { recover(generation).1 }

test "any commits read back the same, and leave the same log" (records: List<List<u8>>) {
  var log = CommitLog.new(1, capacity), kept = List<List<u8>>()
  room = each(7, 100, bytes_per_page)
  for record in records {
    if not log.has_room(record, room) { continue }
    log.append(record, room)
    kept.push(record)
  }

  (back, found) = recover()
  expect found == kept and recovered(generation: 2).is_empty()
  expect CommitLog { ..back, space: log.space } == log
  expect Drive.size() <= first_log_page + capacity
}

test "commits can fill the log exactly" {
  var log = CommitLog.new(1, capacity)
  records = [1, 3, 4].map(pages => record_of(pages * bytes_per_page - 2, 5))
  for record in records { log.append(record) }
  expect not log.has_room([])
  expect recovered() == records
}

test "small commits share pages, with one write each" {
  var log = CommitLog.new(1, capacity), records = List<List<u8>>()
  while log.has_room(record_of(99, 0)) {
    records.push(record_of(99, u8(records.size % 256)))
    log.append(records[records.size - 1])
  }

  expect records.size > 40 * (capacity - 2) and Drive.writes == records.size
  expect recovered() == records
}

test "through any power cuts, a commit is whole or absent" (seed: u64) {
  var rng = random.new(seed), log = CommitLog.new(1, capacity), kept = List<List<u8>>()
  for step in 0..20 {
    record = record_of(rng.below(if rng.chance(0.2) { 6000 } else { 900 }), u8(step))
    if not log.has_room(record) { continue }
    Drive.fail_after(rng.below(6))
    is_acknowledged = {
      log.append(record)
      true
    } catch _ {
      false
    }

    Drive.cut_power(rng.next())
    if is_acknowledged { kept.push(record) }
    if is_acknowledged and rng.chance(0.5) { continue }
    (back, found) = recover()
    expect found == kept or (not is_acknowledged and found == kept + [record])
    (log, kept) = (back, found)
  }

  expect recovered() == kept
}

test "what's left of one commit doesn't complete another that begins the same" {
  var log = CommitLog.new(1, capacity), retry = CommitLog.new(1, capacity)
  var tried = record_of(bytes_per_page + 1, 6)
  log.append(tried)
  Drive.damage(first_log_page, 100)

  tried[bytes_per_page] = 7
  Drive.fail_after(0)
  expect retry.append(tried) fails :failed
  Drive.resume()
  expect recovered().is_empty()
}

test "damage before the last commit isn't taken for the end of the log" {
  var log = CommitLog.new(1, capacity)
  log.append(record_of(2 * bytes_per_page - 2, 5))
  log.append(record_of(1, 6))
  page = first_log_page + each(u32(0), 1)
  Drive.damage(page, each(0, 8, page_size - 1))
  expect recovered() fails Damaged { page }
}

test "damage to a shared page loses only the last commit, if that one is uncounted" {
  var log = CommitLog.new(1, capacity)
  records = List.filled_by(each(2, 3, 6), index => record_of(10, u8(index)))
  for record in records { log.append(record) }
  if each(false, true) { log = recover().0 }
  last = log.last.page

  if each(false, true) {
    log.append(record_of(10, 99))
    Drive.damage(log.last.page, 100)
  }

  Drive.damage(last, 100)
  expect recovered() == records[..records.size - 1]
}

test "each page of a counted commit is reported if it's lost, and nothing is erased" {
  var log = CommitLog.new(1, capacity)
  commits = each(1, 2, 4)
  for _ in 1..commits { log.append(record_of(10, 5)) }
  writes = Drive.writes
  log.append(record_of(2 * bytes_per_page, 6))
  page = Drive.write.calls[writes + each(0..3)].args.page
  if each(false, true) { Drive.damage(page, 100) } else { Drive.write(page, layout.blank_page()) }

  before = Drive.writes
  expect recover(saved: u64(commits)) fails Damaged { page }
  expect Drive.writes == before
}
