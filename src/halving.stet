// Repeated halving reaches any share whose denominator is a power of two. Each halving brings an
// edge to the latest mark, and the choice of edge gives one binary digit of the numerator, starting
// from its last. So two shares whose numerators end alike begin with the same halvings, which are
// made just once.
import ./geometry { Axis }
import ./ratio { Ratio }
import ./sheet { Edge }

// Returns the edge to fold over to make a crease at `share`, and where to bring it.
pub fn unhalve(axis: Axis, share: Ratio) -> (Edge, Ratio) {
  doubled = share.add(share)
  if Ratio(1).is_below(doubled) {
    (Edge.far(axis), doubled.sub(Ratio(1)))
  } else {
    (Edge.near(axis), doubled)
  }
}

// Returns how many halvings it takes to mark all of these shares of one axis.
pub fn halvings(shares: [Ratio]) -> Int {
  var total = 0
  for index, share in shares {
    shared = shares[..index].map(earlier => shared_depth(share, earlier)).max() else 0
    total += depth(share) - shared
  }

  total
}

// Returns how many halvings reach the share.
fn depth(share: Ratio) -> Int { share.denominator.magnitude.bit_length() - 1 }

// Returns how many halvings the ways to two shares begin with in common.
fn shared_depth(a: Ratio, b: Ratio) -> Int {
  shallower = min(depth(a), depth(b))
  min(shallower, a.numerator.sub(b.numerator).magnitude.trailing_zeros() else shallower)
}
