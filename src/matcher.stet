// The state of the one task that matches copies.
import ./archive { RelayCopy }
import ./grouping { Grouping, Window }
import ./readers { Delivery, Receipt }
import ./search
import ./splitting

// `early` has the archives that arrived before their turn, by index.
pub type Matcher {
  pub readonly grouping: Grouping,
  early: Map<Size, Frozen<List<RelayCopy>>> = Map(),
}
  // No event is split among the archives that are matched so far.
  claim splitting.has_no_split(@grouping)
  // No archive is left waiting once its turn has come.
  claim every index, _ in @early { index > @grouping.archives.size }

// The copies of the archive with this index, whether it's matched or waiting.
pub spec fn Matcher.held(self, index: Size) -> [RelayCopy]? { held_in(@grouping, @early, index) }

spec fn held_in(
  grouping: Grouping,
  early: Map<Size, Frozen<List<RelayCopy>>>,
  index: Size,
) -> [RelayCopy]? {
  if index < grouping.archives.size { return grouping.archives[index].copies }
  (try early.get(index)).value
}

pub fn Matcher.new(window: Window) -> Matcher {
  claim result.grouping.window == window
  claim every index: Size { result.held(index) is none }

  Matcher { grouping: Grouping.new(window) }
}

// Matches an archive once all those before it are matched. Taking them as they came would let the
// readers' speed decide between possible matches.
pub fn Matcher.receive(edit self, take delivery: Delivery) {
  require delivery.index >= @grouping.archives.size and not @early.has(delivery.index)

  // The archive is held whole under its own index, and nothing else is added, lost or changed.
  claim @held(old delivery.index) == some(old delivery.copies.value)
  claim every index: Size {
    index == old delivery.index or @held(index) == (old self).held(index)
  }

  claim @grouping.window == old @grouping.window

  @early[delivery.index] = delivery.copies
  spec delivered = (@grouping, @early)
  while @early.swap_remove(@grouping.archives.size) is some(copies) {
    invariant every index, _ in @early { index >= @grouping.archives.size }
    invariant every index: Size {
      held_in(@grouping, @early, index) == held_in(delivered.0, delivered.1, index)
    }

    so_far = replace(edit @grouping, Grouping.new(@grouping.window))
    @grouping = search.add_archive(so_far, copies.into_owned())
  }
}

// Returns true if the archive was matched with just the copies that its reader parsed. No proof
// follows them through the mailbox, so this is what shows that none went missing.
pub fn Matcher.has_matched(self, receipt: Receipt) -> Bool {
  @grouping.archives.get(receipt.index) is some(matched)
    and matched.copies.map(each => each.line) == receipt.lines
}

// Once every archive has been received, all of them are matched, each under its own index.
pub proof fn none_is_left_waiting(matcher: Matcher, count: Size) {
  require every index: Size { (matcher.held(index) is not none) == (index < count) }
  claim matcher.grouping.archives.size == count
  claim every index, archive in matcher.grouping.archives {
    matcher.held(index) == some(archive.copies)
  }

  prove matcher.held(matcher.grouping.archives.size) is none
}
