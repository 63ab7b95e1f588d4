// The terms in which the store's claims are stated. They share nothing with the code that they
// judge.

part of whenknown

// Whether a write had failed, or the disk turned out not to be as the store knows it.
spec fn must_reopen(store: Store) -> Bool {
  store.is_in_doubt or has_read_another(store.saved) or Log.is_on_disk returned false
}

// Whether the header on the disk turned out not to be this one.
spec fn has_read_another(own: Header) -> Bool {
  any header.read returned found { found is some(copies) and copies.latest() != own }
}

// Whether the header was read, and was this one if either copy was whole.
spec fn has_read_own(own: Header) -> Bool { header.read returned _ and not has_read_another(own) }

// Whether the header was read, and neither copy had a later migration or commit than this one.
spec fn has_read_nothing_after(own: Header) -> Bool {
  any header.read returned found {
    found is some(copies)
      and not is_after(copies.trusted, own)
      and not (copies.other is some(other) and is_after(other, own))
  }
}

spec fn is_after(one: Header, other: Header) -> Bool {
  one.generation > other.generation
    or (one.generation == other.generation and one.commits > other.commits)
}

spec fn is_unsealed(known_at: Moment?, sealed: Micros) -> Bool {
  known_at is some(asked) and asked.micros() > sealed
}

// Whether either moment is unsealed, or they're out of order.
spec fn are_refused(earlier: Moment?, later: Moment?, sealed: Micros) -> Bool {
  is_unsealed(later, sealed)
    or (earlier is some(start) and start.micros() > (later?.micros() else sealed))
}
