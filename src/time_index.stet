// Finds the times in a list that lie in a span, without visiting all those that don't. The times
// can be in any order.
import ./archive { RelayTime }

// A block has 2^4 of those in the level below it.
const bits_per_level = 4

pub data Span { earliest: i128, latest: i128 }

pub fn Span.has(self, time: RelayTime) -> Bool { @earliest <= time <= @latest }

// The times from `start` up to `end`, sorted.
data Block { start: Size, end: Size, times: List<RelayTime> }

spec fn Block.summarizes(self, all_times: [RelayTime]) -> Bool {
  @start < @end and @times.is_sorted() and every at, time in all_times {
    if @start <= at < @end { @times.has(time) }
  }
}

fn Block.meets(self, span: Span) -> Bool {
  claim if @times.is_sorted() and not result {
    every time in @times { not span.has(time) }
  }

  @times.get(@times.partition_point(time => time < span.earliest)) is some(time) and span.has(time)
}

// All the times, in blocks of 2^bits.
data Level { bits: Int, blocks: List<Block> }

fn Level.new(times: [RelayTime], bits: Int) -> Level {
  claim every block in result.blocks { block.summarizes(times) }

  var blocks = List<Block>(), start = 0
  while start < times.size {
    end = min(start + (1 << bits), times.size)
    blocks.push(Block { start, end, times: times[start..end].sorted() })
    start = end
  }

  Level { bits, blocks }
}

// The first level has the smallest blocks.
pub type TimeIndex { pub readonly times: List<RelayTime>, levels: List<Level> }
  claim every level in @levels {
    every block in level.blocks { block.summarizes(@times) }
  }

pub fn TimeIndex.new(take times: List<RelayTime>) -> TimeIndex {
  claim result.times == old times

  var levels = List<Level>(), bits = bits_per_level
  while 1 << bits < times.size {
    levels.push(Level.new(times, bits))
    bits += bits_per_level
  }

  TimeIndex { times, levels }
}

// None of the times from `start` up to `end` is in the span.
pub spec fn TimeIndex.misses(self, span: Span, start: Int, end: Int) -> Bool {
  every at, time in @times {
    if start <= at < end { not span.has(time) }
  }
}

// Returns the start and end of what a search can skip, given a time that isn't in the span. A
// search enters a block at one of its ends, so that's the only place where the block is tried.
fn TimeIndex.gap_at(self, span: Span, at: Size) -> (Size, Size) {
  claim result.0 <= at < result.1
  claim if @misses(span, at, at + 1) { @misses(span, result.0, result.1) }

  for level in reverse @levels {
    block = level.blocks[at >> level.bits]
    if (at == block.start or at == block.end - 1) and not block.meets(span) {
      return (block.start, block.end)
    }
  }

  (at, at + 1)
}

// Returns the first index from `start` up to `end` whose time is in the span.
pub fn TimeIndex.first_in(self, span: Span, start: Size, end: Size) -> Size? {
  claim @misses(span, start, result else end)
  claim if result is some(at) { start <= at < end and span.has(@times[at]) }

  var at = start
  while at < end {
    if span.has(@times[at]) { return at }
    at = @gap_at(span, at).1
  }

  none
}

// Returns the last index from `start` up to `end` whose time is in the span.
pub fn TimeIndex.last_in(self, span: Span, start: Size, end: Size) -> Size? {
  claim @misses(span, if result is some(at) { at + 1 } else { start }, end)
  claim if result is some(at) { start <= at < end and span.has(@times[at]) }

  var after = end
  while after > start {
    if span.has(@times[after - 1]) { return after - 1 }
    after = @gap_at(span, after - 1).0
  }

  none
}
