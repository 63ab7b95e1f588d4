// The terms in which the store's claims are stated. Some look like copies of the code's own
// tests. They're kept apart from those, so that one slip can't change both.

part of whenknown

// Whether the store has moved on to just this moment, and no slip in that can have shut it for more
// than a year.
spec fn has_moved_on(at: Moment, is_leap_meant: Bool, before: Micros, now: Micros) -> Bool {
  before < at.micros() == now and (is_leap_meant or not is_over_a_year(before, now))
}

spec fn is_over_a_year(before: Micros, now: Micros) -> Bool {
  before != before_any_commit and now - before > 365 * 24 * 60 * 60 * 1_000_000
}

// Whether a moment isn't later than the last commit's, or is a leap that isn't meant.
spec fn is_mistimed(at: Moment, is_leap_meant: Bool, sealed: Micros) -> Bool {
  at.micros() <= sealed or (not is_leap_meant and is_over_a_year(sealed, at.micros()))
}

// Whether the builds that would lose a reason, or else a rewording, can't open the disk by either
// copy of the header. `own` is the header that the store began the call with.
spec fn has_shut_out_builds(own: Header, is_rewording: Bool) -> Bool {
  not would_lose(own.format, is_rewording)
    or any header.save(written) returned _ { not would_lose(written.format, is_rewording) }
}

spec fn would_lose(format: Format, is_rewording: Bool) -> Bool {
  format is :first | :packed or (is_rewording and format is :with_reasons)
}

spec fn has_failed_to_save() -> Bool {
  Store.append failed _ or header.save failed _ or Copies.mend failed _
}

// Whether a write had failed, or the disk turned out not to be as the store knows it.
spec fn must_reopen(store: Store) -> Bool {
  store.is_in_doubt or has_read_another(store.saved) or Log.is_on_disk returned false
}

// Whether the header on the disk turned out not to be this one.
spec fn has_read_another(own: Header) -> Bool {
  any header.read returned found { found is some(copies) and copies.latest() != own }
}

// Whether the header was read, and was this one if either copy was whole.
spec fn has_read_own(own: Header) -> Bool { header.read returned _ and not has_read_another(own) }

// Whether the header was read, and neither copy had a later migration or commit than this one.
spec fn has_read_nothing_after(own: Header) -> Bool {
  any header.read returned found {
    found is some(copies)
      and not is_after(copies.trusted, own)
      and not (copies.other is some(other) and is_after(other, own))
  }
}

spec fn is_after(one: Header, other: Header) -> Bool {
  one.generation > other.generation
    or (one.generation == other.generation and one.commits > other.commits)
}

spec fn is_unsealed(known_at: Moment?, sealed: Micros) -> Bool {
  known_at is some(asked) and asked.micros() > sealed
}

// Whether either moment is unsealed, or they're out of order.
spec fn are_refused(earlier: Moment?, later: Moment?, sealed: Micros) -> Bool {
  is_unsealed(later, sealed)
    or (earlier is some(start) and start.micros() > (later?.micros() else sealed))
}
