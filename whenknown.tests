// These tests look inside the store, and make its pages tiny so that a few rows need deep trees.
import random
import ./drive { SimulatedDisk }
import ./engine/inspection { inspect, inspect_shelves }
import ./engine/space { accounts_for }
import ./tests/helpers/dates
import ./tests/helpers/faults {
  crash_and_recover, crash_at_each_call, damage_each_page, migrate_on,
}
import ./tests/helpers/model { Model, Rewording }

with Drive = SimulatedDisk.new()

const tiny = Fanout { rows: 4, children: 4, batch: 20, log_bytes: 340 }
const log_pages = 4
const license_count = 3
const day_count = 10

// Each of these tests' days and ticks is 250 real days. So rows end, wait and lie ahead as the
// commits go by, and are closed in later eras than they were made in.
fn day(number: Int) -> Date { dates.day(250 * number) }
fn days(first: Int, last: Int) -> Period { dates.days(250 * first, 250 * last + 249) }
fn tick(number: Int) -> Moment { day(number - 2).start_of_day() }

fn with_tiny_pages(take store: Store) -> Store {
  store.fanout = tiny
  store
}

fn create() -> Store { with_tiny_pages(Store.create(log_pages, cache_pages: 3)) }
fn reopen() -> Store { with_tiny_pages(Store.open(cache_pages: 3)) }

fn reopen_on(edit disk: SimulatedDisk) -> Store {
  with Drive = edit disk { reopen() }
}

fn random_corrections(edit rng: random.Rng, size: Size) -> List<Correction> {
  List.filled_by(size, _ => {
    first = rng.below(day_count)
    last = if rng.chance(0.7) { first } else { rng.between(first, day_count - 1) }
    Correction {
      license: u64(rng.below(license_count)),
      period: days(first, last),
      count: if rng.chance(0.2) { none } else { u64(rng.below(1000)) },
    }
  })
}

// They're short, so that the largest of these tests' commits still fits in a tiny log.
fn random_reasons(edit rng: random.Rng, size: Size) -> List<Text> {
  List.filled_by(size, _ => if rng.below(size) < 6 { "{rng.below(3)}" } else { "" })
}

fn Store.reason_pages(self) -> List<PageNumber> {
  var cache = PageCache.new(1)
  shelves.list_pages(edit cache, @saved.reasons)
}

fn Store.all_steps(edit self) -> List<List<Step>> {
  List.filled_by(license_count, license => @explanation(u64(license), Period.always()))
}

fn Store.check_steps(edit self, model: Model) {
  now = @sealed_through() else return
  steps = @all_steps()
  expect steps == List.filled_by(
    license_count,
    license => model.explanation(u64(license), Period.always(), none, now),
  )
}

// No shelf has both a row that had ended by the last migration and one that hadn't.
fn Store.expect_ended_apart(self) {
  today = rows.day_at(@saved.sealed_through)
  for shelf, root in @saved.current {
    shelved = inspect(root, tiny).rows
    if shelf == shelves.open_shelf {
      expect shelved.all(row => today <= row.last_day and @saved.first_ending <= row.last_day)
    } else {
      expect shelved.all(row => row.last_day < today) or shelved.all(row => row.first_day > today)
    }
  }
}

// Each shelf of copies has just the rows that were believed at the end of its era.
fn Store.checked_outlasting_pages(self, history: [Row]) -> List<PageNumber> {
  var pages = List<PageNumber>()
  for era in 20..35 {
    end = Date.from_day_number(730 * (era + 1)).start_of_day().micros()
    copies = inspect(@saved.outlasting[1 + era % 15], tiny)
    expected = history.filter(row => row.known_from < end <= row.known_until)
    expect copies.rows == expected.sorted_by(row => (row.license, row.known_until, row.last_day))
    pages.extend(copies.pages)
  }

  pages
}

fn Store.history_pages(self) -> List<PageNumber> {
  history = inspect_shelves(@saved.history, tiny)
  history.pages + @checked_outlasting_pages(history.rows)
}

// Every row that the store holds, wherever it is. It also checks the trees and the free pages.
fn Store.all_rows(self) -> List<Row> {
  current = inspect_shelves(@saved.current, tiny)
  history = inspect_shelves(@saved.history, tiny)
  expect current.rows.all(row => row.known_until == rows.still_believed)
  expect history.rows.all(row => row.known_until <= @saved.sealed_through)
  @expect_ended_apart()
  in_use = current.pages + @history_pages() + @reason_pages()
  expect accounts_for(@space, layout.first_log_page + log_pages, in_use)

  var all = history.rows, replay = Replay(), pending = copy @pending
  for license in 0..u64(license_count) {
    stored = current.rows.filter(row => row.license == license).sorted_by(row => row.first_day)
    pending.replay(edit replay, license, facts.days_of(Period.always()), stored)
    all.extend(replay.rows.filter(Row.was_believed))
  }

  expect current.rows.all(row => row.license < license_count)
  all.sorted_by(row => (row.license, row.known_from, row.first_day))
}

// The answers for every license and date at one moment, each checked against the model.
fn Store.checked_answers(edit self, model: Model, known_at: Moment) -> List<Fact?> {
  answers = List.filled_by(license_count * day_count, index => {
    (license, date) = (u64(index / day_count), day(index % day_count))
    fact = @fact(license, date, known_at)
    expect fact?.count == model.count(license, date, known_at)
    if known_at == @sealed_through() { expect @fact(license, date) == fact }
    fact
  })

  // A report has each of those facts once.
  var whole = answers.filter_map(fact => fact)
  whole.dedup()
  expect @report(Period.always(), known_at) == whole
  expect @report(days(3, 5), known_at)
    == whole.filter(fact => fact.period.first <= day(5) and day(3) <= fact.period.last)
  answers
}

fn expect_no_overlaps(all: [Row]) {
  for index, a in all {
    expect a.first_day <= a.last_day and a.known_from < a.known_until
    expect not all[..index].any(b => {
      a.license == b.license
        and max(a.first_day, b.first_day) <= min(a.last_day, b.last_day)
        and max(a.known_from, b.known_from) < min(a.known_until, b.known_until)
    })
  }
}

test "the store agrees with the model, and its past never changes" (seed: u64) {
  var rng = random.new(seed), store = create(), model = Model {}, reported = List<List<Fact?>>()
  for now in 0..14 {
    corrections = random_corrections(edit rng, rng.below(10))
    reasons = random_reasons(edit rng, corrections.size)
    store.commit(tick(now), corrections, reasons: reasons)
    model.commit(tick(now), corrections, reasons)
    reported.push(store.checked_answers(model, tick(now)))

    before = store.all_rows()
    if rng.chance(0.25) { store.migrate() }
    if rng.chance(0.25) { store = reopen() }
    expect store.all_rows() == before
    expect List.filled_by(license_count, license => store.trail(u64(license))).flatten()
      == before.map(facts.version_of)

    earlier = rng.below(now + 1)
    expect store.checked_answers(model, tick(earlier)) == reported[earlier]
  }

  store.check_steps(model)
  expect_no_overlaps(store.all_rows())
  for moment, answers in reported { expect store.checked_answers(model, tick(moment)) == answers }
}

// Leaves a store on the disk that has current rows, history, reasons, and two commits in its log.
// The first of those takes two pages, and the second writes a longer copy of the last one on a
// third.
fn fill(edit rng: random.Rng, edit model: Model) -> Store {
  var store = create()
  for now in 0..10 {
    if now % 4 == 0 { store.migrate() }
    corrections = random_corrections(edit rng, if now == 8 { 80 } else { 6 })
    reasons = random_reasons(edit rng, corrections.size)
    store.commit(tick(now), corrections, reasons: reasons)
    model.commit(tick(now), corrections, reasons)
  }

  store
}

test "a question about the present reads no page of history or reasons" (seed: u64) {
  var rng = random.new(seed), model = Model {}, store = fill(edit rng, edit model)
  if each(false, true) { store.migrate() }
  history = store.history_pages() + store.reason_pages()
  reads = Drive.read.calls.size
  _ = store.checked_answers(model, tick(9))
  expect not Drive.read.calls[reads..].any(call => history.has(call.args.page))
}

fn filled_disk(seed: u64) -> (SimulatedDisk, List<Row>) {
  var disk = SimulatedDisk.new(), rng = random.new(seed), model = Model {}
  all = with Drive = edit disk { fill(edit rng, edit model).all_rows() }
  (disk, all)
}

test "a crash at any call of a migration neither drops nor doubles a row or a reason" {
  var (filled, before) = filled_disk(u64(each(1, 2)))
  steps_before = with Drive = edit filled {
    var store = reopen()
    store.all_steps()
  }

  try_number = each(0..5)
  crashes = crash_at_each_call(filled, reopen_on, migrate_on, most_calls: 1000)
  expect crashes.size > 21
  for crash in crashes {
    with Drive = crash.restarted(try_number) {
      var store = reopen()
      expect store.all_rows() == before and store.all_steps() == steps_before
      store.migrate()
      expect reopen().all_rows() == before and store.all_steps() == steps_before
    }
  }
}

test "a store whose migration failed still has every row" {
  var rng = random.new(1), model = Model {}, store = fill(edit rng, edit model)
  before = store.all_rows()
  var calls = 0
  while not store.is_in_doubt {
    Drive.fail_after(calls)
    expect store.migrate() fails :failed
    Drive.resume()
    expect store.all_rows() == before
    _ = store.checked_answers(model, tick(calls % 10))
    store.check_steps(model)
    calls += 1
  }

  expect store.migrate() fails :must_reopen
  expect reopen().all_rows() == before
}

fn Store.try_committing(edit self, at: Moment, corrections: [Correction], reasons: [Text]) -> Bool {
  @commit(at, corrections, is_leap_meant: true, reasons: reasons) catch DriveError(_) {
    return false
  }

  true
}

test "through any crashes, a commit is whole or absent, and stays if acknowledged" (seed: u64) {
  var rng = random.new(seed), disk = SimulatedDisk.new(), model = Model {}
  var store = with Drive = edit disk { create() }
  var reported = List<(Moment, List<Fact?>)>()
  for step in 0..16 {
    now = tick(step)
    corrections = random_corrections(edit rng, if rng.chance(0.3) { 200 } else { rng.below(10) })
    reasons = random_reasons(edit rng, corrections.size)
    sealed_before = store.sealed_through()
    disk.fail_after(rng.below(if rng.chance(0.5) { 13 } else { 200 }))
    is_acknowledged = with Drive = edit disk { store.try_committing(now, corrections, reasons) }
    disk.resume()
    if not is_acknowledged or rng.chance(0.3) {
      store = crash_and_recover(edit disk, edit rng, reopen_on, power_cut_rate: 0.7)
    }

    if store.sealed_through() == now {
      model.commit(now, corrections, reasons)
      with Drive = edit disk { reported.push((now, store.checked_answers(model, now))) }
    } else {
      expect not is_acknowledged and store.sealed_through() == sealed_before
    }
  }

  store = crash_and_recover(edit disk, edit rng, reopen_on, power_cut_rate: 0.7)
  with Drive = edit disk {
    store.check_steps(model)
    expect_no_overlaps(store.all_rows())
    for (moment, answers) in reported { expect store.checked_answers(model, moment) == answers }
  }
}

// It's about one of the commits that `fill` made. A few of the long texts fill a tiny log.
fn allowed_rewording(edit rng: random.Rng, model: Model, at: Moment) -> Rewording {
  loop {
    first = rng.below(day_count)
    rewording = Rewording {
      at,
      license: u64(rng.below(license_count)),
      commit: tick(rng.below(10)),
      period: days(first, rng.between(first, day_count)),
      text: "{rng.below(3)}".repeat(if rng.chance(0.5) { most_reason_bytes } else { 1 }),
    }

    if model.allows(rewording) { return rewording }
  }
}

fn Store.try_rewording(edit self, rewording: Rewording) -> Bool {
  Rewording { at, license, commit, period, text } = rewording
  @reword(at, license, commit, period, text, is_leap_meant: true) catch DriveError(_) {
    return false
  }

  true
}

test "through any crashes, a rewording is whole or absent, and stays if acknowledged" (seed: u64) {
  var rng = random.new(seed), disk = SimulatedDisk.new(), model = Model {}
  var store = with Drive = edit disk { fill(edit rng, edit model) }
  (rows_before, steps_before) = with Drive = edit disk { (store.all_rows(), store.all_steps()) }
  for step in 10..26 {
    rewording = allowed_rewording(edit rng, model, tick(step))
    sealed_before = store.sealed_through()
    disk.fail_after(rng.below(if rng.chance(0.5) { 30 } else { 300 }))
    is_acknowledged = with Drive = edit disk { store.try_rewording(rewording) }
    disk.resume()
    if not is_acknowledged or rng.chance(0.3) {
      store = crash_and_recover(edit disk, edit rng, reopen_on, power_cut_rate: 0.7)
    }

    if store.sealed_through() == rewording.at {
      model.rewordings.push(rewording)
    } else {
      expect not is_acknowledged and store.sealed_through() == sealed_before
    }
  }

  store = crash_and_recover(edit disk, edit rng, reopen_on, power_cut_rate: 0.7)
  with Drive = edit disk {
    store.check_steps(model)
    expect store.all_rows() == rows_before
    for license, steps in steps_before {
      expect store.explanation(u64(license), Period.always(), later: tick(9)) == steps
    }
  }
}

test "a crash while a store is created leaves an empty store or none" {
  var whole = SimulatedDisk.new()
  with Drive = edit whole { _ = create() }
  Drive.fail_after(each(0..whole.reads + whole.writes + whole.flushes))
  expect create() fails :failed
  Drive.cut_power(u64(each(0..4)))
  var store = reopen() catch :no_store { create() }
  expect store.all_rows().is_empty()
  store.correct(tick(1), 0, days(0, 0), 5)
  expect reopen().all_rows().size == 1
}

test "a full disk stops a migration, and it goes through once there's room" {
  var (disk, before) = filled_disk(1)
  disk.capacity = layout.first_log_page + log_pages
  var store = with Drive = edit disk { reopen() }
  with Drive = edit disk {
    expect store.migrate() fails :full
    expect store.all_rows() == before
  }

  disk.capacity = 1000
  with Drive = edit disk {
    store.migrate()
    expect reopen().all_rows() == before
  }
}

test "damage to any page is reported or harmless" {
  var filled = SimulatedDisk.new(), rng = random.new(1), model = Model {}
  store = with Drive = edit filled { fill(edit rng, edit model) }
  in_trees = with Drive = edit filled {
    inspect_shelves(store.saved.current, tiny).pages + store.history_pages() + store.reason_pages()
  }

  reported = damage_each_page(
    filled,
    () => rng.below(drive.page_size),
    (edit disk) => {
      with Drive = edit disk {
        var damaged = reopen()
        expect damaged.sealed_through() == tick(9)
        for moment in 0..=9 { _ = damaged.checked_answers(model, tick(moment)) }
        damaged.check_steps(model)
      }
    },
  )

  in_log: List<PageNumber> = [layout.first_log_page, layout.first_log_page + 2]
  expect reported == in_log + in_trees.sorted()
}
