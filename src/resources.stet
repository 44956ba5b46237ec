// The pins, interrupts and addresses that nodes use, and an index that gives each use a number.
import bitset { BitSet }
import ./holding_rules
import ./tree { NodePath }

// A name applies across the whole tree, and its `bus` is empty. An address applies only among the
// children of `bus`. Addresses sort first, and then names in ASCII order.
pub data Resource { is_name: Bool, text: Text, bus: NodePath = [] }

// A node with one of its resources. These sort in the order in which they're judged.
pub data Holding { path: NodePath, resource: Resource }

Resource is Ordered
Holding is Ordered

pub fn Resource.label(self) -> Text {
  if @is_name { @text } else { "address {@text}" }
}

// Returns what the node at `path` uses, given these names on its `uses` lines.
pub fn used_by(path: [Text], names: [Text]) -> List<Holding> {
  claim every holding: Holding {
    result.has(holding) == holding_rules.is_listed(holding, path, names)
  }

  var used = names.map(text => Holding { path, resource: Resource { is_name: true, text } })
  if path.last() is some(name) and name.cut('@') is (_, some(text)) and not text.is_empty() {
    used.push(Holding { path, resource: Resource { is_name: false, text, bus: tree.parent(path) } })
  }

  used
}

// Numbers all that the nodes of one board could ever hold, so that a set of them is a set of bits.
// A holding's number is its position in `holdings`, which is sorted and has no repeats.
//
// `groups` has the numbers of the holdings of each resource, and `group_of` each holding's group.
// `contested` has those whose resource another node could hold too.
pub type HoldingIndex {
  pub readonly holdings: List<Holding>,
  pub readonly contested: BitSet,
  groups: List<List<Size>>,
  group_of: List<Size>,
}
  claim are_rising(@holdings)
  claim are_groups_of(@groups, @group_of, @holdings)
  claim every number, holding in @holdings {
    @contested.has(number)
      or every other, rival in @holdings { other == number or rival.resource != holding.resource }
  }

spec fn are_rising(holdings: [Holding]) -> Bool {
  every at in 1..holdings.size { holdings[at - 1] < holdings[at] }
}

spec fn are_groups_of(groups: [List<Size>], group_of: [Size], holdings: [Holding]) -> Bool {
  group_of.size == holdings.size and every number, group in group_of {
    group < groups.size and every other: Size {
      groups[group].has(other)
        == (other < holdings.size and holdings[other].resource == holdings[number].resource)
    }
  }
}

// The numbers follow the order that the rules give.
pub proof fn numbers_are_in_order(index: HoldingIndex, a: Int, b: Int) {
  require 0 <= a <= b < index.holdings.size
  claim holding_rules.is_no_later(index.holdings[a], index.holdings[b])
  claim a == b or index.holdings[a] < index.holdings[b]

  if a < b { numbers_are_in_order(index, a, b - 1) }
}

pub proof fn are_distinct(index: HoldingIndex) {
  claim every a in 0..index.holdings.size {
    every b in 0..a { index.holdings[a] != index.holdings[b] }
  } by {
    numbers_are_in_order(index, b, a)
  }
}

// The numbers from `start` up to, but not including, `end`.
pub data Span { start: Size, end: Size }

pub spec fn Span.has(self, number: Int) -> Bool { @start <= number < @end }

pub fn HoldingIndex.new(take all: List<Holding>) -> HoldingIndex {
  holdings = sorted_once_each(all)
  var groups = Map<Resource, List<Size>>(), group_of = List<Size>()
  for number, holding in holdings {
    invariant group_of.size == number and every done, group in group_of {
      group < groups.size and groups.key_at(group) == holdings[done].resource
    }

    invariant every resource, group in groups {
      every other: Size {
        group.has(other) == (other < number and holdings[other].resource == resource)
      }
    }

    groups.get_or_insert(holding.resource, []).push(number)
    group_of.push(groups.position(holding.resource) else panic("the group was just added"))
  }

  listed = groups.values()
  HoldingIndex { holdings, contested: in_company(listed, group_of), groups: listed, group_of }
}

// Returns the numbers whose group has another.
fn in_company(groups: [List<Size>], group_of: [Size]) -> BitSet {
  claim every number, group in group_of {
    result.has(number) or (group < groups.size and groups[group] == [number])
  }

  var found = BitSet.new()
  for number, group in group_of {
    if groups[group] != [number] { found.add(number) }
  }

  found
}

// The prover can't follow the order of records through `dedup`.
fn sorted_once_each(take all: List<Holding>) -> List<Holding> {
  claim are_rising(result)

  all.sort()
  var kept = List<Holding>()
  for holding in take all {
    if not (kept.last() is some(last) and last >= holding) { kept.push(holding) }
  }

  kept
}

pub fn HoldingIndex.number_of(self, holding: Holding) -> Size {
  claim @holdings.get(result) == holding

  number = @holdings.partition_point(other => other < holding)
  if @holdings[number] != holding { panic("the index has all that its board's nodes use") }
  number
}

// Returns the holdings of the node at `top` and of those beneath it.
pub fn HoldingIndex.within(self, top: [Text]) -> Span {
  claim every number, holding in @holdings { result.has(number) == top.is_prefix_of(holding.path) }

  prove every later in 0..@holdings.size {
    every earlier in 0..later { @holdings[earlier].path <= @holdings[later].path }
  } by {
    numbers_are_in_order(self, earlier, later)
  }

  Span {
    start: @holdings.partition_point(holding => holding.path.first_items(top.size) < top),
    end: @holdings.partition_point(holding => holding.path.first_items(top.size) <= top),
  }
}

// Returns the holdings that have the same resource as this one, including itself.
pub fn HoldingIndex.sharing(self, number: Size) -> [Size] {
  claim number < @holdings.size and every other: Size {
    result.has(other)
      == (other < @holdings.size and @holdings[other].resource == @holdings[number].resource)
  }

  @groups[@group_of[number]]
}
