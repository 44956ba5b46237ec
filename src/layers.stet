// Applies an overlay's lines to a tree. The workers share what each of its stretches does, so one
// that's late in `allow` isn't applied again for every combination of the overlays before it.
import ./combinations { Board, Combination }
import ./overlays { Conflict, Overlay }
import ./stretches { Stretch }
import ./tree { Layer, Tree }

pub locked port Layers = LayerTable { get, publish, forget_passed }

// The stretch of a board's choice that begins at `start`, after just these of its rivals.
pub data Occasion { board: Size, pick: Size, start: Size, rivals: List<Size> }

// What a stretch did on one occasion, and so does whenever that comes again.
pub type Effect = written(Layer) | conflict(Conflict)

// `board` is the first one that the run may still need.
pub type LayerTable { effects: Map<Occasion, Effect> = Map(), board: Size = 0 }

pub fn LayerTable.new() -> LayerTable { LayerTable {} }

fn LayerTable.get(self, occasion: Occasion) -> Effect? { @effects.get(occasion) }

fn LayerTable.publish(edit self, take occasion: Occasion, take effect: Effect) {
  if not @effects.has(occasion) { @effects[occasion] = effect }
}

// Drops all that belongs to the boards before `board`.
fn LayerTable.forget_passed(edit self, board: Size) {
  if board == @board { return }
  @board = board
  @effects.retain((occasion, _) => occasion.board >= board)
}

// Applies the prefix's last pick to the tree that the others gave, or fails with the first conflict
// of its lines.
pub fn apply_last(boards: [Board], prefix: Combination, take below: Frozen<Tree>) -> Frozen<Tree> {
  board = boards[prefix.board]
  pick = prefix.picks[prefix.picks.size - 1]
  earlier = prefix.picks[..prefix.picks.size - 1]
  overlay = board.choices[pick].overlay
  var tree = below, done = 0
  for stretch in board.stretches[pick] {
    rivals = earlier.filter(other => other >= pick or stretch.rivals.has(other))
    tree = apply_afresh(overlay.value, done, stretch.start, tree)
    occasion = Occasion { board: prefix.board, pick, start: stretch.start, rivals }
    match Layers.get(occasion) else share(occasion, overlay.value, stretch, tree) {
      :written(layer) => tree = Frozen.of(overlay.laid_on(tree, stretch.start, layer))
      :conflict(conflict) => fail conflict
    }

    done = stretch.end
  }

  apply_afresh(overlay.value, done, overlay.changes.size, tree)
}

fn apply_afresh(overlay: Overlay, start: Size, end: Size, below: Frozen<Tree>) -> Frozen<Tree> {
  if start == end { return below }
  match overlay.applied_to(below, start, end) {
    :applied(next) => next
    :conflict(conflict) => fail conflict
  }
}

// Applies a stretch line by line, and leaves its effect for the other workers.
fn share(occasion: Occasion, overlay: Overlay, stretch: Stretch, below: Frozen<Tree>) -> Effect {
  effect: Effect = match take overlay.applied_to(below, stretch.start, stretch.end) {
    :applied(next) => :written(next.into_owned().into_layer())
    :conflict(conflict) => :conflict(conflict)
  }

  Layers.publish(occasion, effect)
  effect
}
