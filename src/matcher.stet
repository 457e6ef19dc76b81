// The state of the one task that matches copies.
import ./archive { RelayCopy }
import ./grouping { Grouping, Window }
import ./readers { Delivery }
import ./search

// `early` has the archives that arrived before their turn, by index.
pub type Matcher {
  pub readonly grouping: Grouping,
  early: Map<Size, Frozen<List<RelayCopy>>> = Map(),
}

pub fn Matcher.new(window: Window) -> Matcher { Matcher { grouping: Grouping.new(window) } }

// Matches an archive once all those before it are matched. Taking them as they came would let the
// readers' speed decide between possible matches.
pub fn Matcher.receive(edit self, take delivery: Delivery) {
  @early[delivery.index] = delivery.copies
  while @early.swap_remove(@grouping.archives.size) is some(copies) {
    so_far = replace(edit @grouping, Grouping.new(@grouping.window))
    @grouping = search.add_archive(so_far, copies.into_owned())
  }
}
