// These tests look inside the store, and make its pages tiny so that a few rows need deep trees.
import random
import ./drive { SimulatedDisk }
import ./engine/inspection { inspect }
import ./engine/space { accounts_for }
import ./tests/helpers { day, days, tick }
import ./tests/model { Model }

with Drive = SimulatedDisk.new()

const tiny = Fanout { rows: 4, children: 4 }
const log_pages = 4
const license_count = 3
const day_count = 10

fn with_tiny_pages(take store: Store) -> Store {
  store.fanout = tiny
  store
}

fn create() -> Store { with_tiny_pages(Store.create(log_pages, cache_pages: 3)) }
fn reopen() -> Store { with_tiny_pages(Store.open(cache_pages: 3)) }

fn random_corrections(edit rng: random.Rng, size: Size) -> List<Correction> {
  List.filled_by(size, _ => {
    first = rng.below(day_count)
    last = if rng.chance(0.7) { first } else { rng.between(first, day_count - 1) }
    Correction {
      license: u64(rng.below(license_count)),
      period: days(first, last),
      count: if rng.chance(0.2) { none } else { u64(rng.below(1000)) },
    }
  })
}

// Every row that the store holds, wherever it is. It also checks the trees and the free pages.
fn Store.all_rows(self) -> List<Row> {
  current = inspect(@saved.current, tiny)
  history = inspect(@saved.history, tiny)
  expect current.rows.all(row => row.known_until == rows.still_believed)
  expect history.rows.all(row => row.known_until <= @saved.sealed_through)
  expect accounts_for(@space, layout.first_log_page + log_pages, current.pages + history.pages)

  unmigrated = @pending.migration()
  all = current.rows.filter(row => not @pending.has_adopted(row))
    + history.rows
    + unmigrated.current
    + unmigrated.superseded
  all.sorted_by(row => (row.license, row.known_from, row.first_day))
}

// The answers for every license and date at one moment, each checked against the model.
fn Store.checked_answers(edit self, model: Model, known_at: Moment) -> List<Fact?> {
  List.filled_by(license_count * day_count, index => {
    (license, date) = (u64(index / day_count), day(index % day_count))
    fact = @fact(license, date, known_at)
    expect fact?.count == model.count(license, date, known_at)
    if known_at == @sealed_through() { expect @fact(license, date) == fact }
    fact
  })
}

fn expect_no_overlaps(all: [Row]) {
  for index, a in all {
    expect a.first_day <= a.last_day and a.known_from < a.known_until
    expect not all[..index].any(b => {
      a.license == b.license
        and max(a.first_day, b.first_day) <= min(a.last_day, b.last_day)
        and max(a.known_from, b.known_from) < min(a.known_until, b.known_until)
    })
  }
}

test "the store agrees with the model, and its past never changes" (seed: u64) {
  var rng = random.new(seed), store = create(), model = Model {}, reported = List<List<Fact?>>()
  for now in 0..14 {
    corrections = random_corrections(edit rng, rng.below(10))
    store.commit(tick(now), corrections)
    model.commit(tick(now), corrections)
    reported.push(store.checked_answers(model, tick(now)))

    before = store.all_rows()
    if rng.chance(0.25) { store.migrate() }
    if rng.chance(0.25) { store = reopen() }
    expect store.all_rows() == before

    earlier = rng.below(now + 1)
    expect store.checked_answers(model, tick(earlier)) == reported[earlier]
  }

  expect_no_overlaps(store.all_rows())
  for moment, answers in reported { expect store.checked_answers(model, tick(moment)) == answers }
}
