// A slow, plain model of the rules. It borrows the package's record types and none of its logic, so
// that a slip can't be in both.

import neighbors { CapacityChange, Change, Choice, Move, Reach, Sorting }

pub type Few = Int where 0 <= it <= 3

pub data Model {
  capacities: List<Int>,
  links: List<(Int, Int)>,
  homes: List<Int>,
  taste: Int,
  content_at: Few,
  allows_moves: Bool,
  allows_trades: Bool,
  // Each agent's limit, in links. Those past the end of the list have none either.
  reaches: List<Int?> = [],
  choice: Choice = :random,
  // Whether a replay sets capacities between its steps, and the record of those that it has set.
  is_resized: Bool = false,
  capacity_changes: List<CapacityChange> = [],
}

// An arbitrary score from 0 to 3, which depends on everything that it's shown and on its order.
pub fn whim(taste: Int, agent: Int, place: Int, housemates: [Int], next_door: [Int]) -> F64 {
  var mixed = taste
  for number in [agent, place].list() + housemates + [-1] + next_door {
    mixed = (mixed +% number) *% 6364136223846793005 +% 1442695040888963407
    mixed ^= mixed >> 29
  }

  F64((mixed >> 40).floor_mod(4))
}

pub fn reach(agent: Int, reaches: [Int?]) -> Reach {
  if agent < reaches.size and reaches[agent] is some(limit) { :links(limit) } else { :unlimited }
}

// Lengthens every route a link at a time.
pub fn Model.links_between(self, from: Int, to: Int) -> Int? {
  var reached = Set.of([from])
  for length in 0..@capacities.size {
    if reached.has(to) { return length }
    before = reached
    for (a, b) in @links {
      if before.has(a) { reached.add(b) }
      if before.has(b) { reached.add(a) }
    }
  }

  none
}

fn Model.can_go(self, agent: Int, to: Int) -> Bool {
  :links(limit) = reach(agent, @reaches) else return true
  @links_between(@homes[agent], to) is some(length) and length <= limit
}

fn Model.others_in(self, place: Int, agent: Int) -> List<Int> {
  List
    .filled_by(@homes.size, other => other)
    .filter(other => other != agent and @homes[other] == place)
}

pub fn Model.score(self, agent: Int) -> F64 {
  home = @homes[agent]
  var next_door = List<Int>()
  for place in 0..@capacities.size {
    if place != home and (@links.has((home, place)) or @links.has((place, home))) {
      next_door.extend(@others_in(place, agent))
    }
  }

  whim(@taste, agent, home, @others_in(home, agent), next_door)
}

pub fn Model.is_content(self, agent: Int) -> Bool { @score(agent) >= F64(@content_at) }

pub fn Model.after(self, change: Change) -> Model {
  var homes = @homes
  if change.partner is some(partner) { homes[partner] = homes[change.agent] }
  homes[change.agent] = change.to
  Model { ..self, homes }
}

pub fn Model.permits(self, change: Change) -> Bool {
  var movers: List<Int> = [change.agent]
  if change.partner is some(partner) {
    if not @allows_trades or @homes[partner] != change.to { return false }
    movers.push(partner)
  } else if not @allows_moves {
    return false
  }

  after = @after(change)
  after.homes.count(home => home == change.to) <= @capacities[change.to]
    and movers.all(agent => not @is_content(agent) and after.score(agent) > @score(agent))
    and movers.all(agent => @can_go(agent, after.homes[agent]))
}

pub fn Model.all_changes(self) -> List<Change> {
  var changes = List<Change>()
  for agent in 0..@homes.size {
    for to in 0..@capacities.size { changes.push(Change { agent, to }) }
    for partner, to in @homes { changes.push(Change { agent, to, partner }) }
  }

  changes
}

fn Model.has_option(self, agent: Int) -> Bool {
  @all_changes().any(change => change.agent == agent and @permits(change))
}

pub fn Model.is_held_back(self, agent: Int) -> Bool {
  not @has_option(agent) and Model { ..self, reaches: [] }.has_option(agent)
}

// An agent takes one of the permitted moves and trades that rank lowest.
fn Model.rank(self, change: Change) -> (Bool, Int, Int) {
  after = @after(change)
  score = after.score(change.agent).to_int() else panic("a whim is a whole number")
  length = @links_between(@homes[change.agent], change.to) else Int.max_value()
  match @choice {
    :random => (false, 0, 0)
    :best => (false, -score, length)
    :nearest => (not after.is_content(change.agent), length, -score)
  }
}

pub fn Model.favorites(self, agent: Int) -> List<Change> {
  options = @all_changes().filter(change => change.agent == agent and @permits(change))
  lowest = options.map(change => @rank(change)).min()
  options.filter(change => @rank(change) == lowest)
}

// Returns false if the new capacity is refused.
pub fn Model.set_capacity(edit self, place: Int, capacity: Int, moves_before: Size) -> Bool {
  old_capacity = @capacities.get(place) else return false
  if capacity < @homes.count(home => home == place) { return false }
  if capacity == old_capacity { return true }

  @capacities[place] = capacity
  @capacity_changes.push(CapacityChange {
    place,
    old_capacity,
    new_capacity: capacity,
    moves_before,
  })

  true
}

fn Model.are_neighbors(self, a: Int, b: Int) -> Bool {
  (here, there) = (@homes[a], @homes[b])
  a != b and (here == there or @links.has((here, there)) or @links.has((there, here)))
}

pub fn Model.sorting(self, groups: [Int]) -> Sorting {
  agents = List.filled_by(@homes.size, agent => agent)
  var neighbor_pairs = 0, like_pairs = 0, unmixed_agents = 0, labels = copy agents
  for a in agents {
    around = agents.filter(b => @are_neighbors(a, b))
    if not around.is_empty() and around.all(b => groups[b] == groups[a]) { unmixed_agents += 1 }
    for b in around.filter(b => b < a) {
      neighbor_pairs += 1
      if groups[a] != groups[b] { continue }
      like_pairs += 1
      labels = labels.map(label => if label == labels[a] { labels[b] } else { label })
    }
  }

  Sorting {
    neighbor_pairs,
    like_pairs,
    unmixed_agents,
    cluster_count: Set.of(labels).size,
    largest_cluster: agents.map(a => labels.count(label => label == a)).max() else 0,
  }
}

// Counts the promptings that lead from one move to another, if any do.
pub fn promptings_between(moves: [Move], from: Int, to: Int) -> Int? {
  if from == to {
    0
  } else {
    (try promptings_between(moves, from, try moves[to].prompted_by())) + 1
  }
}
