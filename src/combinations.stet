// The sets of overlays that each board permits, and the order in which they're listed.
import bitset { BitSet }
import ./descriptions { Node }
import ./inventory { Inventory }
import ./overlays { Overlay }
import ./steps
import ./stretches { Stretch }
import ./tree { NodePath, Tree }
import ./usage

pub type Board {
  pub readonly name: Text,
  pub readonly bare: Frozen<Tree>,
  pub readonly choices: List<Choice>,
  pub readonly max_overlays: Size,
  pub readonly inventory: Inventory,
  pub readonly stretches: List<List<Stretch>>,
}
  claim steps.is_bare(@bare.value)
  claim stretches.are_right(@stretches, @choices)
  claim @inventory.starts_as(@bare.value)
  claim @inventory.edits.size == @choices.size and every at, choice in @choices {
    usage.act_as(@inventory.edits[at], @inventory.index, choice.overlay.changes)
  }

// `bare` is the tree that `nodes` declare.
pub fn Board.new(
  name: Str,
  nodes: Map<NodePath, Node>,
  take bare: Frozen<Tree>,
  take choices: List<Choice>,
  max_overlays: Size,
) -> Board {
  proved require steps.is_bare(bare.value)
  proved require every path: NodePath {
    nodes.has(path) or not inventory.is_disabled_in(bare.value, path)
  }

  claim result.inventory.declares_just(nodes)

  overlays = choices.map(choice => choice.overlay)
  Board {
    inventory: Inventory.new(nodes, bare.value, overlays),
    stretches: stretches.find_all(choices, max_overlays),
    name,
    bare,
    choices,
    max_overlays,
  }
}

// An overlay that a board allows. `needs` and `excludes` are positions of earlier choices. Since a
// choice only looks back, each prefix of a permitted combination is permitted too.
pub data Choice {
  overlay: Frozen<Overlay>,
  needs: List<Size> = [],
  excludes: BitSet = BitSet.new(),
}

// A position in the list of boards, and rising positions in that board's choices.
pub data Combination { board: Size, picks: List<Size> }

pub fn Combination.prefix(self, size: Size) -> Combination {
  Combination { board: @board, picks: @picks[..size] }
}

pub fn Combination.begins_with(self, prefix: Combination) -> Bool {
  claim result == (@board == prefix.board and prefix.picks.is_prefix_of(@picks))

  @board == prefix.board and @picks.first_items(prefix.picks.size) == prefix.picks
}

// Returns whether no combination from `next` on can begin with this one.
pub fn Combination.is_passed_at(self, next: Combination) -> Bool {
  claim result == (@precedes(next) and not next.begins_with(self))
  claim every later: Combination {
    if result and (later == next or next.precedes(later)) { not later.begins_with(self) }
  }

  if @board != next.board { return @board < next.board }
  @picks[..] < next.picks.first_items(@picks.size)
}

// One of a board's choices: a position in the list of boards, and one in that board's choices.
pub data Allowance { board: Size, pick: Size }

pub spec fn Combination.ends_with(self, allowance: Allowance) -> Bool {
  @board == allowance.board and @picks.last() == allowance.pick
}

// Hands out each permitted combination once, in order.
pub type Cursor { upcoming: Combination? }

pub fn Cursor.new(boards: [Board]) -> Cursor {
  claim result.upcoming == first(boards)

  Cursor { upcoming: first(boards) }
}

// Returns the next `limit` combinations, or as many as are left, or none if that's none.
pub fn Cursor.next_batch(edit self, boards: [Board], limit: Size) -> List<Combination>? {
  require limit > 0

  // A batch starts where the previous one stopped, and has no gaps.
  claim (result is none) == (old @upcoming is none)
  claim if result is some(batch) {
    batch.first() == old @upcoming
      and (every at in 1..batch.size { batch[at] == after(boards, batch[at - 1]) })
      and @upcoming == after(boards, batch[batch.size - 1])
  }

  var batch = List<Combination>()
  while batch.size < limit {
    invariant if batch.last() is some(last) {
      batch.first() == old @upcoming and @upcoming == after(boards, last)
    } else {
      @upcoming == old @upcoming
    }

    current = @upcoming.take() else break
    @upcoming = after(boards, current)
    batch.push(current)
  }

  if batch.is_empty() { none } else { batch }
}

// The rules for a set of overlays.
pub spec fn Board.permits(self, picks: [Size]) -> Bool {
  picks.size <= @max_overlays and every at, pick in picks {
    pick < @choices.size
      and (at == 0 or picks[at - 1] < pick)
      and (every needed in @choices[pick].needs { picks[..at].has(needed) })
      and (every earlier in picks[..at] { not @choices[pick].excludes.has(earlier) })
  }
}

spec fn is_permitted(boards: [Board], combination: Combination) -> Bool {
  combination.board < boards.size and boards[combination.board].permits(combination.picks)
}

// An overlay that's in a permitted combination is also the last in one, so last picks cover all.
pub proof fn each_pick_ends_one(boards: [Board], combination: Combination, at: Size) {
  require is_permitted(boards, combination), at < combination.picks.size

  spec prefix = combination.prefix(at + 1)
  claim is_permitted(boards, prefix)
  claim prefix.ends_with(Allowance { board: combination.board, pick: combination.picks[at] })
}

// `a` and `b` agree before `at`, and there `a` ends or has the lower pick.
spec fn branches_at(a: [Size], b: [Size], at: Int) -> Bool {
  0 <= at <= a.size and at < b.size and a[..at] == b[..at] and (at == a.size or a[at] < b[at])
}

spec fn sorts_before(a: [Size], b: [Size]) -> Bool {
  any at in 0..a.size + 1 { branches_at(a, b, at) }
}

spec fn Combination.precedes(self, other: Combination) -> Bool {
  @board < other.board or (@board == other.board and sorts_before(@picks, other.picks))
}

// Combinations come board by board, and then in the dictionary order of their picks. So each one is
// followed at once by all that begin with it.
pub fn first(boards: [Board]) -> Combination? {
  claim if result is some(start) { is_permitted(boards, start) }
  claim every other: Combination {
    if is_permitted(boards, other) {
      result is some(start) and (start == other or start.precedes(other))
    }
  }

  if boards.is_empty() { none } else { Combination { board: 0, picks: [] } }
}

pub fn after(boards: [Board], current: Combination) -> Combination? {
  // It gives only permitted combinations, never goes back, and skips none.
  claim if is_permitted(boards, current) and result is some(next) {
    is_permitted(boards, next) and current.precedes(next)
  }

  claim every other: Combination {
    if is_permitted(boards, current) and is_permitted(boards, other) and current.precedes(other) {
      result is some(next) and (next == other or next.precedes(other))
    }
  }

  if boards[current.board].picks_after(current.picks) is some(picks) {
    return Combination { board: current.board, picks }
  }

  if current.board + 1 == boards.size { return none }
  Combination { board: current.board + 1, picks: [] }
}

// Adds a pick if it can, and otherwise moves on the last pick that can move, dropping the rest.
fn Board.picks_after(self, picks: [Size]) -> List<Size>? {
  claim if @permits(picks) and result is some(next) { @permits(next) and sorts_before(picks, next) }
  claim every other: List<Size> {
    if @permits(picks) and @permits(other) and sorts_before(picks, other) {
      result is some(next) and (next == other or sorts_before(next, other))
    }
  }

  for kept in reverse 0..picks.size + 1 {
    invariant every other: List<Size> {
      every at in kept..picks.size + 1 { not (@permits(other) and branches_at(picks, other, at)) }
    }

    from = if kept < picks.size { picks[kept] + 1 } else { next_position(picks) }
    if @first_addition(picks[..kept], from) is some(pick) { return picks[..kept] + [pick] }
  }

  none
}

fn next_position(picks: [Size]) -> Int {
  if picks.last() is some(last) { last + 1 } else { 0 }
}

// Returns the first choice at `from` or later that may follow `picks`.
fn Board.first_addition(self, picks: [Size], from: Size) -> Size? {
  claim if result is some(pick) {
    from <= pick < @choices.size and picks.size < @max_overlays and @choices[pick].may_follow(picks)
  }

  claim every position in from..@choices.size {
    if picks.size < @max_overlays and @choices[position].may_follow(picks) {
      result is some(pick) and pick <= position
    }
  }

  if picks.size >= @max_overlays { return none }
  for position in from..@choices.size {
    if @choices[position].may_follow(picks) { return position }
  }

  none
}

// The listing asks this of most choices, so it mustn't take longer for one that excludes many.
fn Choice.may_follow(self, picks: [Size]) -> Bool {
  @needs.all(needed => picks.has(needed)) and not picks.any(pick => @excludes.has(pick))
}
