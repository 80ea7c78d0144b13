// Why the setting that's read off one outline's digs is the best of all the settings.
part of concave

// Whether every setting from `from` up to `to`, but not `to` itself, gives more corners than this.
internal spec fn all_exceed(points: [Point], from: Int, to: Int, corners: Int) -> Bool {
  opaque

  every setting: Int {
    every rival: Figure {
      if from <= setting < to and is_outline_of(points, setting, rival) {
        rival.corners.size > corners
      }
    }
  }
}

// Whether no setting from `from` up gives fewer corners than this.
internal spec fn is_fewest(points: [Point], from: Int, corners: Int) -> Bool {
  opaque

  every setting: Int {
    every rival: Figure {
      if from <= setting and is_outline_of(points, setting, rival) { rival.corners.size >= corners }
    }
  }
}

// Whether each length is the smallest setting at which its dig's edge isn't too long.
spec fn are_lengths_of(lengths: [Int], digs: [Notch]) -> Bool {
  lengths.size == digs.size and every at in 0..digs.size {
    every setting: Int {
      is_too_long(digs[at].base, setting) == (setting < lengths[at])
    }
  }
}

// Whether the setting is the shortest of the lengths up to that of the first dig that's one too
// many, or is `max_edge` if there's no such dig.
spec fn stops_in_time(lengths: [Int], most_digs: Int, max_edge: Int, setting: Int) -> Bool {
  if most_digs >= lengths.size { return setting == max_edge }
  (any at in 0..most_digs + 1 { lengths.get(at) == setting })
    and every at in 0..most_digs + 1 { setting <= lengths[at] }
}

proof fn digs_follow_setting(
  points: [Point],
  max_edge: Int,
  snug: Figure,
  lengths: [Int],
  most_digs: Int,
  setting: Int,
  other: Int,
  rival: Figure,
) {
  require is_outline_of(points, max_edge, snug), are_lengths_of(lengths, snug.digs)
  require most_digs >= 0, stops_in_time(lengths, most_digs, max_edge, setting)
  require max_edge <= other, is_outline_of(points, other, rival)

  claim (rival.digs.size <= most_digs) == (setting <= other)
  claim rival.corners.size - rival.digs.size == snug.corners.size - snug.digs.size

  looser_stops_sooner(points, max_edge, other, snug, rival)

  // So the rival's digs end at the first length that its setting allows.
  prove every at in 0..rival.digs.size { rival.digs[at] == snug.digs[at] and other < lengths[at] }
  prove if rival.digs.size < lengths.size { lengths[rival.digs.size] <= other }
}

proof fn setting_is_best(
  points: [Point],
  max_edge: Int,
  snug: Figure,
  lengths: [Int],
  most_digs: Int,
  setting: Int,
  found: Figure,
) {
  require is_outline_of(points, max_edge, snug), are_lengths_of(lengths, snug.digs)
  require most_digs >= 0, stops_in_time(lengths, most_digs, max_edge, setting)
  require is_outline_of(points, setting, found)

  spec undug = snug.corners.size - snug.digs.size

  claim setting >= max_edge and found.corners.size <= undug + most_digs
  claim all_exceed(points, max_edge, setting, undug + most_digs)
  claim is_fewest(points, max_edge, undug)

  digs_follow_setting(points, max_edge, snug, lengths, most_digs, setting, setting, found)
  prove every other: Int {
    every rival: Figure {
      if max_edge <= other and is_outline_of(points, other, rival) {
        rival.corners.size >= undug and (other >= setting or rival.corners.size > undug + most_digs)
      }
    }
  } by {
    digs_follow_setting(points, max_edge, snug, lengths, most_digs, setting, other, rival)
  }
}
