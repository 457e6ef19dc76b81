// A row is a record, and has its gap to each position that it could take.
fn best_of(rows: [[u8?; 6]]) -> List<Match> {
  var chains = Chains.new(6)
  for id, row in rows {
    var candidates = List<Candidate>()
    for position, cell in row {
      if cell is some(gap) { candidates.push(Candidate { position, gap }) }
    }

    chains.extend(id, candidates)
  }

  chains.best()
}

// Returns the best (length, -total gap), by the textbook table for a common subsequence.
fn best_score(rows: [[u8?; 6]]) -> (Int, Int) {
  var above = [(0, 0); 7]
  for row in rows {
    var scores = [(0, 0); 7]
    for position, cell in row {
      var options: List<(Int, Int)> = [scores[position], above[position + 1]]
      if cell is some(gap) {
        options.push((above[position].0 + 1, above[position].1 - gap))
      }

      scores[position + 1] = options.max() else panic("there are at least two options")
    }

    above = scores
  }

  above[6]
}

test "the chain is as long as any, and then as close as any" (rows: List<[u8?; 6]>) {
  chain = best_of(rows)
  for i in 1..chain.size {
    expect chain[i - 1].id < chain[i].id and chain[i - 1].position < chain[i].position
  }

  total_gap = chain.sum(each => Int(rows[each.id][each.position] else panic("not a candidate")))
  expect (chain.size, -total_gap) == best_score(rows)
}

test "an empty archive has no chain" { expect Chains.new(0).best().is_empty() }
