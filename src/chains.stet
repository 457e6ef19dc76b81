// Chooses among possible matches. A chain is a series of matches that moves forward through both
// the records and the new archive. The best chain is the longest, and of those the closest in time.
import ./grouping { Match }

// A copy that a record could take, and how far apart the two are in time.
pub data Candidate { position: Size, gap: i128 }

// A chain's last match, and the index of the link before it.
data Link { last: Match, previous: Size? }

data Chain { length: Int = 0, total_gap: i128 = 0, link: Size? = none }

fn Chain.beats(self, other: Chain) -> Bool {
  @length > other.length or (@length == other.length and @total_gap < other.total_gap)
}

// `tree` is a Fenwick tree. Its node n has the best chain that ends at one of the `lowest_bit(n)`
// positions before n. Node 0 isn't used.
pub type Chains { tree: List<Chain>, links: List<Link> = [] }

fn lowest_bit(n: Int) -> Int { n & -n }

pub fn Chains.new(position_count: Size) -> Chains {
  Chains { tree: List.filled(position_count + 1, Chain {}) }
}

fn Chains.best_before(self, end: Int) -> Chain {
  var best = Chain {}, node = end
  while node > 0 {
    if @tree[node].beats(best) { best = @tree[node] }
    node -= lowest_bit(node)
  }

  best
}

fn Chains.remember(edit self, position: Size, chain: Chain) {
  var node = position + 1
  while node < @tree.size and chain.beats(@tree[node]) {
    @tree[node] = chain
    node += lowest_bit(node)
  }
}

// Considers the candidates of the next record.
pub fn Chains.extend(edit self, id: Size, take candidates: List<Candidate>) {
  // Going backward keeps a chain from using this record twice.
  candidates.sort_by(candidate => candidate.position)
  for candidate in reverse candidates {
    position = candidate.position
    before = @best_before(position)
    chain = Chain {
      length: before.length + 1,
      total_gap: before.total_gap + candidate.gap,
      link: @links.size,
    }

    if chain.beats(@tree[position + 1]) {
      @links.push(Link { last: Match { id, position }, previous: before.link })
      @remember(position, chain)
    }
  }
}

pub fn Chains.best(self) -> List<Match> {
  var matches = List<Match>(), link = @best_before(@tree.size - 1).link
  while link is some(index) {
    matches.push(@links[index].last)
    link = @links[index].previous
  }

  matches.reverse()
  matches
}
