// The points of all the patches and strays, kept so that it's quick to tell which digs go past one.

import ./geometry { Notch, Point }
import ./tree { Tree }

// At a setting of `gap`, no patch's outline holds a point that isn't its own.
pub type Scatter { tree: Tree, pub readonly gap: Int }

pub fn Scatter.of(points: [Point], gap: Int) -> Scatter {
  claim result.gap == gap

  Scatter { tree: Tree.of(Set.of(points).keys()), gap }
}

// How many of a patch's digs it takes to cut away the last point that isn't its own. Of its own
// points, a dig's triangle holds just the three corners.
pub fn Scatter.digs_to_clear(self, digs: [Notch]) -> Size {
  claim result <= digs.size

  last = digs.find_last_where(dig => {
    @tree.has_point_in(dig, point => point != dig.base.from and point != dig.base.to)
  })

  if last is some(at) { at + 1 } else { 0 }
}
