// The pins, interrupts and addresses that nodes use, and an index that gives each use a number.
import ./tree { NodePath }

// A name applies across the whole tree, and its `bus` is empty. An address applies only among the
// children of `bus`. Addresses sort first, and then names in ASCII order.
pub data Resource { is_name: Bool, text: Text, bus: NodePath = [] }

// A node with one of its resources. These sort in the order in which they're judged.
pub data Holding { path: NodePath, resource: Resource }

Resource is Ordered
Holding is Ordered

pub fn Resource.label(self) -> Text {
  if @is_name { @text } else { "address {@text}" }
}

// Returns what the node at `path` uses, given these names on its `uses` lines.
pub fn used_by(path: [Text], names: [Text]) -> List<Holding> {
  var used = names.map(text => Holding { path, resource: Resource { is_name: true, text } })
  if path.last() is some(name) and name.cut('@') is (_, some(text)) and not text.is_empty() {
    used.push(Holding { path, resource: Resource { is_name: false, text, bus: tree.parent(path) } })
  }

  used
}

// Numbers all that the nodes of one board could ever hold, so that a set of them is a set of bits.
// A holding's number is its position in `holdings`, which is sorted and has no repeats.
//
// `groups` has the numbers of the holdings of each resource, and `group_of` each holding's group.
pub type HoldingIndex {
  pub readonly holdings: List<Holding>,
  groups: List<List<Size>>,
  group_of: List<Size>,
}

// The numbers from `start` up to, but not including, `end`.
pub data Span { start: Size, end: Size }

pub fn HoldingIndex.new(take holdings: List<Holding>) -> HoldingIndex {
  holdings.sort()
  holdings.dedup()
  var groups = Map<Resource, List<Size>>(), group_of = List<Size>()
  for number, holding in holdings {
    groups.get_or_insert(holding.resource, []).push(number)
    group_of.push(groups.position(holding.resource) else panic("the group was just added"))
  }

  HoldingIndex { holdings, groups: groups.values(), group_of }
}

pub fn HoldingIndex.number_of(self, holding: Holding) -> Size {
  number = @holdings.partition_point(other => other < holding)
  if @holdings[number] != holding { panic("the index has all that its board's nodes use") }
  number
}

// Returns the holdings of the node at `top` and of those beneath it.
pub fn HoldingIndex.within(self, top: [Text]) -> Span {
  Span {
    start: @holdings.partition_point(holding => holding.path.first_items(top.size) < top),
    end: @holdings.partition_point(holding => holding.path.first_items(top.size) <= top),
  }
}

// Returns the holdings that have the same resource as this one, including itself.
pub fn HoldingIndex.sharing(self, number: Size) -> [Size] { @groups[@group_of[number]] }
