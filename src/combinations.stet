// The sets of overlays that each board permits, and the order in which they're listed.
import ./overlays { Overlay }
import ./tree { Tree }

pub data Board { name: Text, bare: Frozen<Tree>, choices: List<Choice>, max_overlays: Size }

// An overlay that a board allows. `needs` and `excludes` are positions of earlier choices. Since a
// choice only looks back, each prefix of a permitted combination is permitted too.
pub data Choice { overlay: Frozen<Overlay>, needs: List<Size> = [], excludes: List<Size> = [] }

// A position in the list of boards, and rising positions in that board's choices.
pub data Combination { board: Size, picks: List<Size> }

pub fn Combination.prefix(self, size: Size) -> Combination {
  Combination { board: @board, picks: @picks[..size] }
}

pub fn Combination.begins_with(self, prefix: Combination) -> Bool {
  @board == prefix.board and @picks.first_items(prefix.picks.size) == prefix.picks
}

// Returns whether no combination from `next` on can begin with this one.
pub fn Combination.is_passed_at(self, next: Combination) -> Bool {
  if @board != next.board { return @board < next.board }
  @picks[..] < next.picks.first_items(@picks.size)
}

// Hands out each permitted combination once, in order.
pub type Cursor { upcoming: Combination? }

pub fn Cursor.new(boards: [Board]) -> Cursor { Cursor { upcoming: first(boards) } }

// Returns the next `limit` combinations, or as many as are left, or none if that's none.
pub fn Cursor.next_batch(edit self, boards: [Board], limit: Size) -> List<Combination>? {
  require limit > 0

  var batch = List<Combination>()
  while batch.size < limit {
    current = @upcoming.take() else break
    @upcoming = after(boards, current)
    batch.push(current)
  }

  if batch.is_empty() { none } else { batch }
}

// Combinations come board by board, and then in the dictionary order of their picks. So each one is
// followed at once by all that begin with it.
pub fn first(boards: [Board]) -> Combination? {
  if boards.is_empty() { none } else { Combination { board: 0, picks: [] } }
}

pub fn after(boards: [Board], current: Combination) -> Combination? {
  if boards[current.board].picks_after(current.picks) is some(picks) {
    return Combination { board: current.board, picks }
  }

  if current.board + 1 == boards.size { return none }
  Combination { board: current.board + 1, picks: [] }
}

// Adds a pick if it can, and otherwise moves on the last pick that can move, dropping the rest.
fn Board.picks_after(self, picks: [Size]) -> List<Size>? {
  for kept in reverse 0..picks.size + 1 {
    from = if kept < picks.size { picks[kept] + 1 } else { next_position(picks) }
    if @first_addition(picks[..kept], from) is some(pick) { return picks[..kept] + [pick] }
  }

  none
}

fn next_position(picks: [Size]) -> Int {
  if picks.last() is some(last) { last + 1 } else { 0 }
}

// Returns the first choice at `from` or later that may follow `picks`.
fn Board.first_addition(self, picks: [Size], from: Size) -> Size? {
  if picks.size >= @max_overlays { return none }
  for position in from..@choices.size {
    if @choices[position].may_follow(picks) { return position }
  }

  none
}

fn Choice.may_follow(self, picks: [Size]) -> Bool {
  @needs.all(needed => picks.has(needed)) and not @excludes.any(excluded => picks.has(excluded))
}
