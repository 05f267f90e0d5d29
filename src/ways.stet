// The ways to shelter that have been found so far.
//
// A search that succeeds from one square may give up from the next, or after the first move. So a
// way is kept for every position along it, and can be picked up from anywhere in that position.
import ./board { Action, Board }
import ./grid { Grid, Square }
import ./rules { wins }
import ./solver
import ./things { Thing }

// The same for all the boards that differ only by a walk. `corner` is the first square, in reading
// order, that the traveler can walk to.
type Position { grid: Grid, things: List<Thing>, corner: Square }

type Route { start: Board, plan: List<Action> }
  claim wins(@start, @plan)

pub type Ways { routes: Map<Position, Route> }
  claim every position, route in @routes {
    route.start.grid == position.grid and route.start.things == position.things
  }

pub fn Ways.new() -> Ways { Ways { routes: Map() } }

fn position_of(current: Board) -> Position {
  corner = current.walks().keys().min_by(square => (square.row, square.column))
    else panic("the traveler is on a square")
  Position { grid: current.grid, things: current.things, corner }
}

pub fn Ways.knows(self, current: Board) -> Bool { @routes.has(position_of(current)) }

pub spec fn Ways.keeps(self, earlier: Ways) -> Bool {
  every position: Position {
    if earlier.routes.has(position) { @routes.has(position) }
  }
}

// A newer way replaces an older one, or hints could send the traveler to and fro between the two.
pub fn Ways.remember(edit self, start: Board, plan: [Action]) {
  proved require wins(start, plan)
  claim @knows(start)
  claim @keeps(old self)

  var current = start
  for at, action in plan {
    invariant if at == 0 { current == start } else { @knows(start) }

    @keep(current, plan[at..])
    current = current.play(action) catch _ { panic("a plan that wins can be played") }
  }

  @keep(current, [])
}

fn Ways.keep(edit self, start: Board, plan: [Action]) {
  proved require wins(start, plan)
  claim @knows(start)
  claim @keeps(old self)

  @routes[position_of(start)] = Route { start, plan }
}

pub fn Ways.recall(self, current: Board) -> List<Action>? {
  claim (result is not none) == @knows(current)
  claim if result is some(plan) { wins(current, plan) }

  route = try @routes.get(position_of(current))
  solver.after_walk(current, route.start.traveler, route.plan)
}
