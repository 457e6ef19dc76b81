// Finds the best chain of matches however crowded the bodies are, by filling in the textbook table
// for a common subsequence. That has a row for each unmatched record and a column for each
// unmatched copy, but only a band of each row is filled in. The chain is only a proposal, so a
// mistake here can't break a rule.
import ./archive { RelayTime }
import ./bounds { uncrossed, window_of }
import ./grouping { Joining, Match }
import ./unmatched { Unmatched }

// A whole table may not fit in memory. So only the row above each block is kept, and the block is
// filled in again when the chain is traced back through it.
const rows_per_block = 256

data Range { start: Int, end: Int }

fn Range.within(self, outer: Range) -> Range {
  start = @start.clamp(outer.start, outer.end)
  Range { start, end: @end.clamp(start, outer.end) }
}

// An unmatched copy. `rank` is its place when they're sorted by body and then by time.
data Column { rank: Size = 0, tick: Int = 0 }

// An unmatched record. `open` and `closest` suppose that the copies' times never go backward.
data Heading {
  ranks: Range,  // the copies that have its body and are within its window
  open: Range,   // the columns that are within its window and would cross no match
  closest: Int,  // the one of those that's closest in time
  tick: Int,
}

// `scores[k]` is that of the best chain so far that takes no copy from column `start + k` on. The
// last one also stands for all the later columns.
data Row { start: Int = 0, scores: List<Int> = [0] }

fn Row.scores_from(self, column: Int) -> [Int] { @scores[min(column - @start, @scores.size - 1)..] }
fn Row.score_at(self, column: Int) -> Int { @scores_from(column)[0] }

fn Row.first_with(self, score: Int) -> Int {
  @start + @scores.partition_point(each => each < score)
}

// A match scores `worth` less its gap in ticks. That's more than all of a chain's gaps, so the
// longest chain wins, and then the closest.
data Table {
  left: Unmatched,
  headings: List<Heading>,
  columns: List<Column>,
  worth: Int,
  is_steady: Bool,  // Neither the copies' times nor the records' open columns ever go backward.
}

// Only the gaps between nearby ticks matter, so they may wrap.
fn tick_of(time: RelayTime, nanos_per_tick: i128) -> Int {
  Int.wrap(time.floor_div(nanos_per_tick))
}

fn Table.new(joining: Joining, order: [Size]) -> Table {
  left = Unmatched.new(joining, order)
  (window, count) = (joining.grouping.window, i128(left.ids.size))
  nanos_per_tick = window * count * count / (1 << 61) + 1  // This lets every score fit in an Int.
  worth = Int((window / nanos_per_tick + 1) * count + 1)

  times = left.positions.map(at => joining.originals[at].time)
  by_time = times.sorted()
  ranked = List.filled_by(times.size, at => (left.copy_codes[at], times[at], at)).sorted()
  var columns = List.filled(times.size, Column {})
  for rank, (_, time, at) in ranked {
    columns[at] = Column { rank, tick: tick_of(time, nanos_per_tick) }
  }

  headings = List.filled_by(left.ids.size, at => {
    (id, code) = (left.ids[at], left.record_codes[at])
    record = joining.grouping.records[id]
    span = window_of(joining, id)
    ranks = Range {
      start: ranked.partition_point(each => (each.0, each.1) < (code, span.earliest)),
      end: ranked.partition_point(each => (each.0, each.1) <= (code, span.latest)),
    }

    in_time = Range {
      start: by_time.partition_point(time => time < span.earliest),
      end: by_time.partition_point(time => time <= span.latest),
    }

    (start, end) = uncrossed(joining, id, left.positions)
    open = Range { start, end }.within(in_time)
    closest = by_time.partition_point(time => time < record.earliest).clamp(open.start, open.end)
    Heading { ranks, open, closest, tick: tick_of(record.earliest, nanos_per_tick) }
  })

  is_steady = times == by_time
    and headings.map(each => each.open.start).is_sorted()
    and headings.map(each => each.open.end).is_sorted()
  Table { left, headings, columns, worth, is_steady }
}

// Returns the open part of the columns that are wanted in each row. A band can't start or end
// before the one above it, so the starts and the ends are sorted. A stray time then moves the
// others by just one row.
fn Table.bands(self, wanted: fn(Size) -> Range) -> List<Range> {
  bands = List.filled_by(@headings.size, at => wanted(at).within(@headings[at].open))
  (starts, ends) = (bands.map(band => band.start).sorted(), bands.map(band => band.end).sorted())
  List.filled_by(bands.size, at => Range { start: starts[at], end: ends[at] })
}

fn Table.next_row(self, above: Row, at: Size, band: Range) -> Row {
  size = band.end - band.start + 1
  var scores = copy above.scores_from(band.start).first_items(size)
  scores.grow_to(size, above.score_at(band.end))

  // Nearly all the time goes here, so the loop has no branch. What wraps is never used.
  Heading { ranks, tick, .. } = @headings[at]
  var best = scores[0], diagonal = scores[0]
  for k, column in @columns[band.start..band.end] {
    gain = @worth -% max(column.tick -% tick, tick -% column.tick)
    is_allowed = (ranks.start <= column.rank) & (column.rank < ranks.end)
    matched = diagonal +% if is_allowed { gain } else { 0 }
    diagonal = scores[k + 1]
    best = max(best, max(matched, diagonal))
    scores[k + 1] = best
  }

  Row { start: band.start, scores }
}

fn Table.best_chain(self, bands: [Range]) -> List<Match> {
  var kept = List<Row>(), row = Row {}
  for at, band in bands {
    if at % rows_per_block == 0 { kept.push(row) }
    row = @next_row(row, at, band)
  }

  // What's left to trace has this score, and takes no copy from `end` on.
  var chain = List<Match>(), end: Int = @columns.size, score = row.score_at(end)
  while kept.pop() is some(top) {
    first = kept.size * rows_per_block
    block = bands[first..].first_items(rows_per_block)

    // It gains at most one match in each row, so it can't enter the block further left than this.
    useful = Range { start: top.first_with(score - block.size * @worth), end }
    var rows: List<Row> = [top]
    for k, band in block {
      rows.push(@next_row(rows[k], first + k, band.within(useful)))
    }

    for k in reverse 0..block.size {
      if rows[k].score_at(end) == score { continue }
      end = rows[k + 1].first_with(score) - 1
      score = rows[k].score_at(end)
      chain.push(Match { id: @left.ids[first + k], position: @left.positions[end] })
    }
  }

  chain.reverse()
  chain
}

// Unless `is_best`, a better chain may lie outside the bands.
pub data Alignment { chain: List<Match>, is_best: Bool }

// Takes the records in the given order, and tries at most twice `radius` copies for each at a time.
pub fn find(joining: Joining, order: [Size], radius: Size) -> Alignment {
  table = Table.new(joining, order)
  headings = table.headings

  // A chain that takes every record or every copy stays near the diagonal, whatever the delay.
  surplus = table.columns.size - headings.size
  if surplus.abs() < 2 * radius {
    chain = table.best_chain(table.bands(at => {
      Range { start: at + min(surplus, 0), end: at + max(surplus, 0) + 1 }
    }))

    if chain.size == min(headings.size, table.columns.size) {
      return Alignment { chain, is_best: table.is_steady }
    }
  }

  bands = table.bands(at => {
    Range { start: headings[at].closest - radius, end: headings[at].closest + radius }
  })

  is_whole = bands == headings.map(each => each.open)
  Alignment { chain: table.best_chain(bands), is_best: table.is_steady and is_whole }
}
