import ../drive { SimulatedDisk }

with Drive = SimulatedDisk.new()

fn changes(size: Size, count: u64) -> List<Change> {
  List.filled_by(size, i => Change { license: u64(i), first_day: -1, last_day: 1, count })
}

fn read_all(edit log: FirstLog) -> List<Commit> {
  var commits = List<Commit>()
  while log.read_next() is some(commit) { commits.push(commit) }
  commits
}

fn recovered(generation: u64 = 1) -> List<Commit> {
  var log = FirstLog.new(generation, 8)
  read_all(edit log)
}

test "any commit reads back the same" (at: Micros, any_changes: List<Change>) {
  var log = FirstLog.new(1, 8)
  log.append(at, any_changes)
  expect recovered() == [Commit { at, changes: any_changes }]
}

test "commits of every size can fill the log exactly" {
  var log = FirstLog.new(1, 8)
  sizes = [0, 1, changes_per_page, changes_per_page + 1, 3 * changes_per_page]
  commits = sizes.map(size => Commit { at: size, changes: changes(size, 5) })
  for commit in commits { log.append(commit.at, commit.changes) }
  expect not log.has_room(0)
  expect recovered() == commits
  expect recovered(generation: 2).is_empty()
}

test "a commit that a power cut interrupts is whole or absent" {
  var log = FirstLog.new(1, 8)
  first = Commit { at: 10, changes: changes(1, 5) }
  second = Commit { at: 20, changes: changes(changes_per_page + 1, 6) }
  log.append(first.at, first.changes)
  Drive.fail_after(each(0..3))
  expect log.append(second.at, second.changes) fails :failed
  Drive.cut_power(u64(each(0..20)))
  expect recovered() == [first] or recovered() == [first, second]
}

test "what's left of one commit doesn't complete another that begins the same" {
  var log = FirstLog.new(1, 8), retry = FirstLog.new(1, 8)
  var tried = changes(changes_per_page + 1, 6)
  log.append(20, tried)
  Drive.damage(first_log_page, 100)

  tried[changes_per_page].count = 7
  Drive.fail_after(0)
  expect retry.append(20, tried) fails :failed
  Drive.resume()
  expect recovered().is_empty()
}

test "damage before the last commit isn't taken for the end of the log" {
  var log = FirstLog.new(1, 8)
  log.append(10, changes(changes_per_page + 1, 5))
  log.append(20, changes(1, 6))
  Drive.damage(first_log_page + each(0, 1), each(0, 8, page_size - 1))
  expect recovered() fails Damaged { page: first_log_page }
}
