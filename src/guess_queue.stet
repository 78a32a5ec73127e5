// The guesses that are waiting for the bus, oldest first. It's a doubly linked ring with a node for
// each line of RAM, so a guess is found, added or removed as quickly in a long queue as in a short
// one.
import ./guesses { Guess }
import ./memory_map { Line, line_count }

// A line, or the extra node that comes before the oldest guess and after the newest.
type NodeId = u32 where it <= line_count
const ends = line_count

// `site` is none unless a guess at this line is waiting.
data Node { site: Size? = none, before: NodeId = ends, after: NodeId = ends }

pub type GuessQueue {
  nodes: List<Node>,
  pub readonly size: Size = 0,
  pub readonly guesses: ProofOnly<List<Guess>> = proof_only([]),
} where nodes.size == line_count + 1
  claim @size == @guesses.size

  // A line's node says whose guess at it is waiting, and there's never a second.
  claim every guess in @guesses { @nodes[guess.line].site == guess.site }
  claim every line in 0..line_count {
    @guesses.count(guess => guess.line == line) == Int(@nodes[line].site is not none)
  }

  claim every later in 0..@guesses.size {
    every earlier in 0..later { @guesses[earlier].line != @guesses[later].line }
  }

  // The links follow the guesses' order.
  claim every at in 0..=@guesses.size {
    @nodes[node_at(@guesses, at - 1)].after == node_at(@guesses, at)
      and @nodes[node_at(@guesses, at)].before == node_at(@guesses, at - 1)
  }

spec fn node_at(guesses: [Guess], at: Int) -> Int {
  if 0 <= at < guesses.size { guesses[at].line } else { ends }
}

pub fn GuessQueue.new() -> GuessQueue {
  claim result.guesses.is_empty()

  GuessQueue { nodes: List.filled(line_count + 1, Node {}) }
}

pub fn GuessQueue.is_empty(self) -> Bool { @size == 0 }

pub fn GuessQueue.has(self, line: Line) -> Bool {
  claim @guesses.count(guess => guess.line == line) == Int(result)

  @nodes[line].site is not none
}

pub fn GuessQueue.push(edit self, line: Line, site: Size) {
  require not @has(line)

  claim @guesses == old @guesses + [Guess { line, site }]

  newest = @nodes[ends].before
  @nodes[line] = Node { site, before: newest, after: ends }
  @nodes[newest].after = NodeId(line)
  @nodes[ends].before = NodeId(line)
  @size += 1
  @guesses = proof_only(@guesses + [Guess { line, site }])
}

// Takes out the guess at this line, if one is waiting.
pub fn GuessQueue.remove(edit self, line: Line) -> Guess? {
  spec found = (old @guesses).find_where(guess => guess.line == line)
  claim if found is some(at) {
    result == (old @guesses)[at] and @guesses == (old @guesses)[..at] + (old @guesses)[at + 1..]
  } else {
    result is none and self == old self
  }

  if @is_empty() { return none }  // Every miss asks, and a random line's node is slow to fetch.
  Node { site, before, after } = @nodes[line]
  guess = Guess { line, site: try site }
  spec at = found else 0
  @nodes[line].site = none
  @nodes[before].after = after
  @nodes[after].before = before
  @size -= 1
  @guesses = proof_only(@guesses[..at] + @guesses[at + 1..])
  guess
}

pub fn GuessQueue.take_oldest(edit self) -> Guess {
  require not @is_empty()

  claim result == (old @guesses)[0] and @guesses == (old @guesses)[1..]

  @remove(Line(@nodes[ends].after)) else panic("a node in the ring has a guess")
}
