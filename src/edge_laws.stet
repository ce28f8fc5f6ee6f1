// The laws of an edge type, and what makes each program prove them.

import ../wallgrid { EdgeValue }

pub spec fn reversal_undoes_itself<E: EdgeValue>(value: E) -> Bool {
  if value.reversed() returns other and other.reversed() returns back { identical(back, value) }
}

pub spec fn mirroring_undoes_itself<E: EdgeValue>(value: E) -> Bool {
  if value.mirrored() returns image and image.mirrored() returns back { identical(back, value) }
}

pub spec fn order_does_not_matter<E: EdgeValue>(value: E) -> Bool {
  if value.mirrored() returns image
      and image.reversed() returns one
      and value.reversed() returns other
      and other.mirrored() returns two {
    identical(one, two)
  }
}

// A release leaves a package's claims unproved, such as `keeps_laws` of a type from there, but it
// does prove the `proved require` of a `pub` function. It then proves that caller's claims too, so
// the call is made here, where there are none, and not in the grid's own code.
//
// This is proved for any `values`, so a caller needn't pass some. They stand in for
// `every value: E`, above which Stet can't prove `never panics`.
pub fn enforce<E: EdgeValue>(values: [E]) {
  holds(proof_only(every value in values { is_lawful(value) }))
}

// If the laws were required directly, their proof would assume that the type's calls return, and
// then no proof that makes a grid could rule out a panic for a program under `must not panic`.
pub fn holds(fact: ProofOnly<Bool>) {
  proved require fact
}

spec fn is_lawful<E: EdgeValue>(value: E) -> Bool {
  value.keeps_laws()
    and reversal_undoes_itself(value)
    and mirroring_undoes_itself(value)
    and order_does_not_matter(value)
}
