import concurrency_check { Call, Timing }
import cores
import ./tree { Tree }

// These overlap, so that one is often a prefix of another.
table Chain | board: Size | picks: [Size] {
  short     | 0           | [0]
  middle    | 0           | [0, 1]
  long      | 0           | [0, 1, 2]
  fork      | 0           | [0, 2]
  elsewhere | 1           | [0, 1]
}

fn Chain.combination(self) -> Combination { Combination { board: @board, picks: @picks } }

// A tree that can be told from others by its mark.
fn marked(mark: Int) -> Outcome<State> { :clean(State { tree: Frozen.of(Tree.new("{mark}")) }) }

test "the longest prefix is found, across a gap, and only on its own board" {
  with Prefixes = PrefixTable.new() {
    expect longest(Chain.long.combination()) is none
    Prefixes.publish(Chain.short.combination(), marked(1))
    Prefixes.publish(Chain.long.combination(), marked(3))
    expect longest(Combination { board: 0, picks: [0, 1, 2, 3] })
      == Stage { prefix: Chain.long.combination(), outcome: marked(3) }
    expect longest(Chain.middle.combination())
      == Stage { prefix: Chain.short.combination(), outcome: marked(1) }
    expect longest(Chain.elsewhere.combination()) is none
  }
}

test "a tree is forgotten only once no later combination can begin with it" {
  var table = PrefixTable.new()
  for chain in Chain.all { table.publish(chain.combination(), marked(0)) }
  table.forget_passed(Combination { board: 0, picks: [0, 2, 3] })
  expect Chain.all.filter(chain => table.get(chain.combination()) is not none)
    == [:short, :fork, :elsewhere]
  table.forget_passed(Combination { board: 1, picks: [] })
  expect table.known.keys() == [Chain.elsewhere.combination()]
}

type Request = find(Chain) | publish(Chain, mark: u8)
type Requests = List<Request> where it.size <= 4
type Answer = found(Stage?) | done

fn answer(request: Request) -> Answer {
  match request {
    :find(chain) => return :found(longest(chain.combination()))
    :publish(chain, mark) => Prefixes.publish(chain.combination(), marked(mark))
  }

  :done
}

// The plain table is a list of what was published, where only the first of each chain counts.
fn fits(edit published: List<(Chain, u8)>, call: Call<Request, Answer>) -> Bool {
  match call.request {
    :find(chain) => {
      usable = published.filter(
        ((other, _)) => other.board == chain.board
          and other.picks == chain.picks.first_items(other.picks.size)
      )
      best = usable.max_by(((other, _)) => other.picks.size)
      call.result == :found(best.map(((other, mark)) => Stage {
        prefix: other.combination(),
        outcome: marked(mark),
      }))
    }
    :publish(chain, mark) => {
      if not published.any(((other, _)) => other == chain) { published.push((chain, mark)) }
      call.result == :done
    }
  }
}

fn expect_some_order_explains(workers: [Requests]) {
  with Prefixes = PrefixTable.new() {
    calls = concurrency_check.merge(
      cores.map(
        workers,
        requests => requests.map(request => concurrency_check.call(request, Timing {}, answer)),
      )
    )
    expect calls.all(call => call.result is not none)
    expect concurrency_check.find_violation(List<(Chain, u8)>(), calls, fits) is none
  }
}

test "workers use the table as if one at a time" (a: Requests, b: Requests, c: Requests) {
  expect_some_order_explains([a, b, c])
}

test "a search is one step, even while longer prefixes are published before shorter ones" {
  simulate(only: [], () => expect_some_order_explains([
    [:find(:long), :find(:long)],
    [:publish(:long, 3), :publish(:middle, 2), :publish(:short, 1)],
    [:publish(:long, 4), :find(:long)],
  ]))
}
