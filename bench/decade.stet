// Keeps ten years of a telecom's license records, audits them, and prints what each part costs. A
// page that's read or written counts as 10 µs. The digest covers every answer, so two builds can be
// compared. Differences and explanations come after the total, with a digest of their own.
//
// Usage: decade [LICENSES] [migrated] [scattered] [reasons]
//   migrated   migrates before the audit, so that every answer comes from the trees' pages.
//   scattered  draws ids from 64 bits, counts from 30, and commit times down to the microsecond.
//   reasons    gives each correction its own reason of 40 bytes.
import random
import time { Date }
import whenknown { Correction, Fact, Period, Store }
import ../drive { Drive, SimulatedDisk }

const page_time = 10us
const first_year = 2017
const last_year = 2026
const single_commits = 20_000
const questions = 200_000
const trails = 10_000
const reports = 60
const comparisons = 20
const explanations = 1000

data Options {
  licenses: Int = 50_000,
  is_migrated: Bool = false,
  is_scattered: Bool = false,
  has_reasons: Bool = false,
}

data BadUsage {}

BadUsage is Shown {
  fn text(self) -> Text { "usage: decade [LICENSES] [migrated] [scattered] [reasons]" }
}

type Run {
  options: Options,
  licenses: List<u64>,
  rng: random.Rng,
  disk: SimulatedDisk,
  digest: u64 = 0,
  reasons_given: Int = 0,
  elapsed: Duration = 0s,  // In the store's calls, since the last line was printed.
  pages_shown: Int = 0,
  total: Duration = 0s,
}

fn day(year: Int, month: Int, day_of_month: Int) -> Int {
  Date { year, month, day: day_of_month }.day_number()
}

const first_day = day(first_year, 1, 1)
const last_day = day(last_year, 12, 31)

fn date(number: Int) -> Date { Date.from_day_number(number) }
fn evening(number: Int) -> Moment { date(number).start_of_day() + 9h }

fn Run.any_license(edit self) -> u64 { @licenses[@rng.below(@licenses.size)] }

fn Run.any_count(edit self) -> u64 {
  u64(@rng.between(1, if @options.is_scattered { 1 << 30 } else { 5000 }))
}

fn Run.correction(edit self, license: u64, today: Int) -> Correction {
  count = @any_count()
  if @rng.chance(0.7) {
    return Correction { license, period: Period.starting(date(today)), count }
  }

  first = today - @rng.between(1, 396)
  last = min(first + @rng.below(90), today - 1)
  Correction { license, period: Period { first: date(first), last: date(last) }, count }
}

fn Run.reasons(edit self, size: Size) -> List<Text> {
  if not @options.has_reasons { return [] }
  List.filled_by(size, _ => {
    @reasons_given += 1
    "Amendment {@reasons_given.zero_pad(9)} to the main contract"
  })
}

fn Run.timed<R, E>(edit self, call: fn(edit SimulatedDisk) -> R fails E) -> R fails E {
  start = Clock.monotonic()
  answer = call(edit @disk)
  @elapsed += Clock.monotonic() - start
  answer
}

fn Run.show(edit self, name: Str) {
  pages = @disk.reads + @disk.writes - @pages_shown
  cost = @elapsed + pages * page_time
  print_line(name, [@elapsed.ms(), pages, cost.ms()].map(number => number.with_commas()))
  @total += cost
  @pages_shown += pages
  @elapsed = 0s
}

fn print_line(name: Str, columns: [Text]) {
  Console.print("{name.pad_end(20)}{columns.map(column => column.pad_start(12)).join("")}")
}

fn Run.note(edit self, fact: Fact) {
  dates = [fact.period.first, fact.period.last].map(it => (it.year * 16 + it.month) * 32 + it.day)
  for number in [Int.wrap(fact.license), Int.wrap(fact.count), dates[0], dates[1]] { @mix(number) }
  @mix(fact.known_since.micros())
}

fn Run.mix(edit self, number: Int) {
  @digest = (@digest.rotate_left(5) ^ u64.wrap(number)) *% 0x517c_c1b7_2722_0a95
}

fn Run.keep_year(edit self, edit store: Store, year: Int) {
  start = day(year, 1, 1)
  var due = List.filled(day(year + 1, 1, 1) - start, List<u64>())
  for index in 0..@licenses.size {
    for _ in 0..@rng.between(4, 12) { due[@rng.below(due.size)].push(@licenses[index]) }
  }

  for offset, edit licenses in due {
    @rng.shuffle(edit licenses)
    corrections = licenses.map(license => @correction(license, start + offset))
    delay = if @options.is_scattered { @rng.below(3_600_000_000) * 1us } else { 0s }
    at = evening(start + offset) - delay
    reasons = @reasons(corrections.size)
    @timed((edit disk) => with Drive = edit disk {
      store.commit(at, corrections, reasons: reasons)
    })
  }
}

fn Run.keep_records(edit self) {
  var store = @timed((edit disk) => with Drive = edit disk { Store.create() })
  @show("create")

  period = Period.starting(date(first_day))
  begun = List.filled_by(@licenses.size, index => {
    Correction { license: @licenses[index], period, count: @any_count() }
  })

  first_reasons = @reasons(begun.size)
  @timed((edit disk) => with Drive = edit disk {
    store.commit(evening(first_day - 1), begun, reasons: first_reasons)
  })

  for year in first_year..=last_year { @keep_year(edit store, year) }
  @show("daily commits")

  singles = List.filled_by(single_commits, _ => @correction(@any_license(), last_day))
  reasons = @reasons(singles.size)
  @timed((edit disk) => with Drive = edit disk {
    for index, single in singles {
      store.correct(
        evening(last_day) + (index + 1) * 1s,
        single.license,
        single.period,
        single.count,
        reason: reasons.get(index) else "",
      )
    }
  })

  @show("single commits")
  if @options.is_migrated {
    @timed((edit disk) => with Drive = edit disk { store.migrate() })
    @show("migrate")
  }
}

fn Run.ask_facts(edit self, edit store: Store) {
  for _ in 0..questions / 1000 {
    asked = List.filled_by(1000, index => {
      known_at: Moment? = if index % 2 == 0 {
        none
      } else {
        evening(@rng.between(first_day, last_day))
      }

      (@any_license(), date(@rng.between(first_day, last_day)), known_at)
    })

    answers = @timed((edit disk) => with Drive = edit disk {
      asked.map(((license, on, known_at)) => store.fact(license, on, known_at))
    })

    for answer in answers {
      if answer is some(fact) { @note(fact) } else { @mix(0) }
    }
  }
}

fn Run.ask_trails(edit self, edit store: Store) {
  for _ in 0..trails {
    license = @any_license()
    for version in @timed((edit disk) => with Drive = edit disk { store.trail(license) }) {
      @note(version.fact)
      @mix(version.superseded_at?.micros() else 0)
    }
  }
}

// Returns the first day of the quarter that a report is about, and when that was known.
fn Run.subject(edit self, index: Int) -> (Int, Moment?) {
  match index % 3 {
    0 => (day(last_year, 10, 1), none)
    1 => (day(last_year, 3, 1), evening(day(last_year, 6, 1) + @rng.below(92)))
    else => {
      start = day(@rng.between(first_year, last_year - 1), 1 + 3 * @rng.below(4), 1)
      (start, evening(start + 91 + @rng.below(30)))
    }
  }
}

fn Run.ask_reports(edit self, edit store: Store) {
  for index in 0..reports {
    (start, known_at) = @subject(index)
    period = if index % 2 == 0 {
      Period.on(date(start + @rng.below(92)))
    } else {
      Period { first: date(start), last: date(start + 91) }
    }

    for fact in @timed((edit disk) => with Drive = edit disk { store.report(period, known_at) }) {
      @note(fact)
    }
  }
}

fn Run.note_change(edit self, period: Period, before: u64?, after: u64?) {
  for end in [period.first, period.last] { @mix(end.day_number()) }
  for count in [before, after] { @mix(count.map(number => Int(number)) else -1) }
}

// Each asks how a quarter's counts have changed since they were filed, a month after its end.
fn Run.ask_differences(edit self, edit store: Store) {
  for _ in 0..comparisons {
    start = day(@rng.between(first_year, last_year - 1), 1 + 3 * @rng.below(4), 1)
    period = Period { first: date(start), last: date(start + 91) }
    found = @timed((edit disk) => with Drive = edit disk {
      store.differences(period, evening(start + 121))
    })

    for entry in found {
      @mix(Int.wrap(entry.license))
      @note_change(entry.period, entry.before, entry.after)
    }
  }
}

// Each asks for all ten years of a license.
fn Run.ask_explanations(edit self, edit store: Store) {
  for _ in 0..explanations {
    license = @any_license()
    found =
      @timed((edit disk) => with Drive = edit disk { store.explanation(license, Period.always()) })
    for step in found {
      if (step.reason?.size else 0) != 40 * Int(@options.has_reasons) { panic("a reason is lost") }
      @mix(step.at.micros())
      @note_change(step.period, step.before, step.after)
      for byte in (step.reason else "").bytes { @mix(byte) }
    }
  }
}

fn Run.explain(edit self, edit store: Store) {
  @digest = 0
  @ask_differences(edit store)
  @show("differences")
  @ask_explanations(edit store)
  @show("explanations")
  Console.print("Digest of the changes: {@digest.hex(16)}")
}

fn Run.audit(edit self) -> Store {
  var store = @timed((edit disk) => with Drive = edit disk { Store.open() })
  @show("open")
  @ask_facts(edit store)
  @show("facts")
  @ask_trails(edit store)
  @show("trails")
  @ask_reports(edit store)
  @show("reports")
  store
}

fn read_options() -> Options {
  var options = Options {}
  for argument in Env.args() {
    if argument == "migrated" {
      options.is_migrated = true
    } else if argument == "scattered" {
      options.is_scattered = true
    } else if argument == "reasons" {
      options.has_reasons = true
    } else if argument.to_int() is some(licenses) and licenses > 0 {
      options.licenses = licenses
    } else {
      fail BadUsage {}
    }
  }

  options
}

fn main() {
  options = read_options()
  var rng = random.new(1)
  licenses = List.filled_by(options.licenses, index => {
    if options.is_scattered { rng.next() } else { u64(100_000 + index) }
  })

  var run = Run { options, licenses, rng, disk: SimulatedDisk.new() }
  print_line("", ["ms working", "pages", "ms in all"])
  run.keep_records()
  var store = run.audit()
  print_line("total", ["", run.pages_shown.with_commas(), run.total.ms().with_commas()])
  Console.print("The disk has {run.disk.size().with_commas()} pages. Digest: {run.digest.hex(16)}")
  run.explain(edit store)
}
