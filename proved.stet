// Laws about the package's public call. This file is only here for its proofs.
import ./concave { outline }

pub proof fn tighter_is_never_larger(spots: [(Int, Int)], tight: Int, loose: Int) {
  require tight <= loose

  claim if outline(spots, tight, spot => spot) returns snug {
    if outline(spots, loose, spot => spot) returns roomy { snug.twice_area <= roomy.twice_area }
  }
}

pub fn only_a_far_position_is_refused(spots: [(Int, Int)], max_edge: Int) {
  spec limit = 1_000_000_000_000_000_000

  claim succeeds == every spot in spots { -limit <= spot.0 <= limit and -limit <= spot.1 <= limit }

  _ = outline(spots, max_edge, spot => spot)
}
