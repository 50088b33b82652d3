// Facts about chains that take an induction to prove.
part of chains

// A chain can be lengthened at its start, as well as at its end.
pub proof fn lead_in(morning: Morning, first: Hop, hops: [Hop], to: Thing) {
  require morning.meet(first.beat, first.from, first.onto) and leads(morning, first.onto, hops, to)
  claim leads(morning, first.from, [first] + hops, to)

  if hops.last() is some(last) { lead_in(morning, first, hops[..hops.size - 1], last.from) }
}

// A chain's first hop can be made, and the rest lead on from there.
pub proof fn starts_with_a_meeting(morning: Morning, from: Thing, hops: [Hop], to: Thing) {
  require hops.size > 0 and leads(morning, from, hops, to)
  claim morning.meet(hops[0].beat, from, hops[0].onto)
  claim leads(morning, hops[0].onto, hops[1..], to)

  if hops.size > 1 {
    starts_with_a_meeting(morning, from, hops[..hops.size - 1], hops[hops.size - 1].from)
  }
}

// With every thing as a witness, every chain is witnessed.
proof fn is_its_own_witness(morning: Morning, from: Thing, hops: [Hop], to: Thing) {
  claim leads(morning, from, hops, to) == is_witnessed_chain(morning, Thing.all, from, hops, to)

  if hops.last() is some(last) {
    is_its_own_witness(morning, from, hops[..hops.size - 1], last.from)
  }
}
