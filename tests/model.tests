// Replays generated runs on a slow, plain model that uses nothing of the package's.

import neighbors {
  Baseline, CapacityChange, CapacityError, Change, Choice, Clustering, Comparison, Move, Places,
  Population, Reach, Relocation, Rules, Score, Seats, Simulation, Sorting, Surroundings,
}
import random { Rng }

type Few = Int where 0 <= it <= 3

data Model {
  capacities: List<Int>,
  links: List<(Int, Int)>,
  homes: List<Int>,
  taste: Int,
  content_at: Few,
  allows_moves: Bool,
  allows_trades: Bool,
  // Each agent's limit, in links. Those past the end of the list have none either.
  reaches: List<Int?> = [],
  choice: Choice = :random,
  // Whether a replay sets capacities between its steps, and the changes that it has made.
  is_resized: Bool = false,
  capacity_changes: List<CapacityChange> = [],
}

// An arbitrary score from 0 to 3, which depends on everything that it's shown and on its order.
fn whim(taste: Int, agent: Int, place: Int, housemates: [Int], next_door: [Int]) -> F64 {
  var mixed = taste
  for number in [agent, place].list() + housemates + [-1] + next_door {
    mixed = (mixed +% number) *% 6364136223846793005 +% 1442695040888963407
    mixed ^= mixed >> 29
  }

  F64((mixed >> 40).floor_mod(4))
}

fn score(agent: Int, around: Surroundings<Int>, taste: Int) -> Score {
  whim(taste, agent, around.place, around.housemates().map(a => a), around.next_door().map(a => a))
}

fn reach(agent: Int, reaches: [Int?]) -> Reach {
  if agent < reaches.size and reaches[agent] is some(limit) { :links(limit) } else { :unlimited }
}

// Lengthens every route a link at a time.
fn Model.links_between(self, from: Int, to: Int) -> Int? {
  var reached = Set.of([from])
  for length in 0..@capacities.size {
    if reached.has(to) { return length }
    before = reached
    for (a, b) in @links {
      if before.has(a) { reached.add(b) }
      if before.has(b) { reached.add(a) }
    }
  }

  none
}

fn Model.can_go(self, agent: Int, to: Int) -> Bool {
  :links(limit) = reach(agent, @reaches) else return true
  @links_between(@homes[agent], to) is some(length) and length <= limit
}

fn Model.others_in(self, place: Int, agent: Int) -> List<Int> {
  List
    .filled_by(@homes.size, other => other)
    .filter(other => other != agent and @homes[other] == place)
}

fn Model.score(self, agent: Int) -> F64 {
  home = @homes[agent]
  var next_door = List<Int>()
  for place in 0..@capacities.size {
    if place != home and (@links.has((home, place)) or @links.has((place, home))) {
      next_door.extend(@others_in(place, agent))
    }
  }

  whim(@taste, agent, home, @others_in(home, agent), next_door)
}

fn Model.is_content(self, agent: Int) -> Bool { @score(agent) >= F64(@content_at) }

fn Model.after(self, change: Change) -> Model {
  var homes = @homes
  if change.partner is some(partner) { homes[partner] = homes[change.agent] }
  homes[change.agent] = change.to
  Model { ..self, homes }
}

fn Model.permits(self, change: Change) -> Bool {
  var movers: List<Int> = [change.agent]
  if change.partner is some(partner) {
    if not @allows_trades or @homes[partner] != change.to { return false }
    movers.push(partner)
  } else if not @allows_moves {
    return false
  }

  after = @after(change)
  after.homes.count(home => home == change.to) <= @capacities[change.to]
    and movers.all(agent => not @is_content(agent) and after.score(agent) > @score(agent))
    and movers.all(agent => @can_go(agent, after.homes[agent]))
}

fn Model.all_changes(self) -> List<Change> {
  var changes = List<Change>()
  for agent in 0..@homes.size {
    for to in 0..@capacities.size { changes.push(Change { agent, to }) }
    for partner, to in @homes { changes.push(Change { agent, to, partner }) }
  }

  changes
}

fn Model.has_option(self, agent: Int) -> Bool {
  @all_changes().any(change => change.agent == agent and @permits(change))
}

fn Model.is_held_back(self, agent: Int) -> Bool {
  not @has_option(agent) and Model { ..self, reaches: [] }.has_option(agent)
}

// An agent takes one of the permitted changes that rank lowest.
fn Model.rank(self, change: Change) -> (Bool, Int, Int) {
  after = @after(change)
  score = after.score(change.agent).to_int() else panic("a whim is a whole number")
  length = @links_between(@homes[change.agent], change.to) else Int.max_value()
  match @choice {
    :random => (false, 0, 0)
    :best => (false, -score, length)
    :nearest => (not after.is_content(change.agent), length, -score)
  }
}

fn Model.favorites(self, agent: Int) -> List<Change> {
  options = @all_changes().filter(change => change.agent == agent and @permits(change))
  lowest = options.map(change => @rank(change)).min()
  options.filter(change => @rank(change) == lowest)
}

// Returns false if the change is refused.
fn Model.set_capacity(edit self, place: Int, capacity: Int, moves_before: Size) -> Bool {
  old_capacity = @capacities.get(place) else return false
  if capacity < @homes.count(home => home == place) { return false }
  if capacity == old_capacity { return true }

  @capacities[place] = capacity
  @capacity_changes.push(CapacityChange {
    place,
    old_capacity,
    new_capacity: capacity,
    moves_before,
  })

  true
}

// The world is drawn from a seed, since generated lists would mostly leave it nearly empty.
fn random_model(seed: Int, content_at: Few, allows_moves: Bool, allows_trades: Bool) -> Model {
  var rng = random.new(seed)
  count = rng.between(1, 6)
  capacities = List.filled_by(count, _ => rng.below(4))
  links = List.filled_by(rng.below(2 * count), _ => (rng.below(count), rng.below(count)))
  var homes = List<Int>()
  for place, capacity in capacities {
    for _ in 0..capacity {
      if rng.chance(0.7) { homes.push(place) }
    }
  }

  rng.shuffle(edit homes)
  Model { capacities, links, homes, taste: seed, content_at, allows_moves, allows_trades }
}

// This is a wider and emptier world, with long routes and usually some islands.
fn roomy_model(seed: Int, content_at: Few) -> Model {
  var rng = random.new(seed)
  count = rng.between(10, 60)
  capacities = List.filled_by(count, _ => rng.below(3))
  links = List.filled_by(count + rng.below(count), _ => (rng.below(count), rng.below(count)))
  var homes = List<Int>()
  for place, capacity in capacities {
    for _ in 0..capacity { homes.push(place) }
  }

  homes = rng.sample(homes, min(homes.size, 6))
  Model {
    capacities,
    links,
    homes,
    taste: seed,
    content_at,
    allows_moves: true,
    allows_trades: true,
  }
}

// About a third of the agents stay unlimited.
fn Model.with_reaches(self) -> Model {
  var rng = random.stream(@taste, 1)
  limits: [Int?] = [none, none, none, 0, 1, 1, 2, 3, Int.max_value()]
  Model { ..self, reaches: @homes.map(_ => limits[rng.below(limits.size)]) }
}

// `states` has the model before each move so far, including this one.
fn expect_recorded(relocation: Relocation, states: [Model], after: Model) {
  agent = relocation.agent
  before = states[states.size - 1]
  expect relocation.unsettled_by == states.find_last_where(state => state.is_content(agent))
  expect relocation.from == before.homes[agent] and relocation.to == after.homes[agent]
  expect relocation.score_before == before.score(agent)
  expect relocation.score_after == after.score(agent)
}

fn Model.rules(self) -> Rules<Int> {
  Rules<Int> {
    score: score(_, _, @taste),
    content_at: F64(@content_at),
    allows_moves: @allows_moves,
    allows_trades: @allows_trades,
    reach: reach(_, @reaches),
  }
}

fn Model.population(self) -> Population<Int> {
  Population(Places(@capacities, @links), List.filled_by(@homes.size, agent => agent), @homes)
}

// Sets a few capacities in both the package and the model. Some of them can't be set.
fn resize(edit simulation: Simulation<Int>, edit model: Model, edit rng: Rng) {
  for _ in 0..rng.below(4) {
    (place, capacity) = (rng.between(-1, model.capacities.size), rng.between(-1, 4))
    if model.set_capacity(place, capacity, simulation.moves.size) {
      simulation.set_capacity(place, capacity)
    } else {
      expect simulation.set_capacity(place, capacity) fails CapacityError(_)
    }

    expect simulation.population().places.value == Places(model.capacities, model.links)
    expect simulation.capacity_changes == model.capacity_changes
  }
}

// Takes a few steps in both the package and the model, and returns the moves.
fn replay(take world: Model, seed: Int) -> List<Move> {
  var model = world, states = List<Model>(), rng = random.stream(seed, 2)
  agents = List.filled_by(model.homes.size, agent => agent)
  rules = model.rules()
  start = model.population()
  var simulation = Simulation(start, rules, seed, model.choice)
  for change in model.all_changes() { expect rules.permits(start, change) == model.permits(change) }

  for _ in 0..12 {
    if model.is_resized { resize(edit simulation, edit model, edit rng) }

    expect simulation.population().homes == model.homes
    expect simulation.scores() == agents.map(agent => model.score(agent))
    expect simulation.discontented() == agents.filter(agent => not model.is_content(agent))
    expect simulation.held_back() == agents.filter(agent => model.is_held_back(agent))
    is_settled = not model.all_changes().any(change => model.permits(change))
    expect simulation.is_settled() == is_settled

    step = simulation.step()
    expect (step is none) == is_settled
    if is_settled and model.is_resized { continue }
    move = step else break
    expect model.permits(move.change())
    expect model.favorites(move.mover.agent).has(move.change())
    after = model.after(move.change())
    states.push(model)
    expect_recorded(move.mover, states, after)
    if move.partner is some(partner) { expect_recorded(partner, states, after) }
    expect move.unsettled
      == agents.filter(agent => model.is_content(agent) and not after.is_content(agent))
    model = after
  }

  expect_chains(simulation)
  simulation.moves
}

// Counts the promptings that lead from one move to another, if any do.
fn distance(moves: [Move], from: Int, to: Int) -> Int? {
  if from == to { 0 } else { (try distance(moves, from, try moves[to].prompted_by())) + 1 }
}

fn expect_chains(simulation: Simulation<Int>) {
  moves = simulation.moves
  ids = List.filled_by(moves.size, id => id)
  for first in ids {
    chain = simulation.chain_from(first)
    expect chain.moves == ids.filter(id => distance(moves, first, id) is not none)
    expect chain.depth == ids.filter_map(id => distance(moves, first, id)).max()
  }

  unprompted = ids.filter(id => moves[id].prompted_by() is none)
  expect simulation.chains() == unprompted.map(id => simulation.chain_from(id))
}

test "every step agrees with the model" (
  seed: Int,
  content_at: Few,
  allows_moves: Bool,
  allows_trades: Bool,
) {
  _ = replay(random_model(seed, content_at, allows_moves, allows_trades), seed)
}

test "every step agrees with the model when reaches differ, however agents choose" (
  choice: Choice,
  seed: Int,
  content_at: Few,
  allows_moves: Bool,
  allows_trades: Bool,
) {
  model = random_model(seed, content_at, allows_moves, allows_trades).with_reaches()
  _ = replay(Model { ..model, choice }, seed)
}

test "every step agrees with the model on a roomy map" (
  seed: Int,
  choice: Choice,
  has_reaches: Bool,
) {
  // At 2, the places that are enough can differ in score. At 3, fewer are enough.
  model = Model { ..roomy_model(seed, each(2, 3)), choice }
  _ = replay(if has_reaches { model.with_reaches() } else { model }, seed)
}

test "every step agrees with the model while capacities change" (
  seed: Int,
  choice: Choice,
  content_at: Few,
  is_roomy: Bool,
  has_reaches: Bool,
) {
  world = if is_roomy {
    roomy_model(seed, content_at)
  } else {
    random_model(seed, content_at, true, true)
  }

  model = Model { ..world, choice, is_resized: true }
  _ = replay(if has_reaches { model.with_reaches() } else { model }, seed)
}

// One thing that a user may do with a run, between changes of capacity.
type Call = run(Few) | long_run | step | is_settled | held_back

fn Call.make(self, edit simulation: Simulation<Int>) {
  match self {
    :run(max_moves) => _ = simulation.run(max_moves)
    :long_run => _ = simulation.run(30)
    :step => _ = simulation.step()
    :is_settled => _ = simulation.is_settled()
    :held_back => _ = simulation.held_back()
  }
}

test "a run can be repeated from its listed changes of capacity, whatever calls made it" (
  seed: Int,
  choice: Choice,
  is_roomy: Bool,
  has_reaches: Bool,
  calls: [Call; 16],
) {
  world = if is_roomy { roomy_model(seed, 3) } else { random_model(seed, 3, true, true) }
  var model = if has_reaches { world.with_reaches() } else { world }, rng = random.stream(seed, 2)
  var first = Simulation(model.population(), model.rules(), seed, choice), again = copy first
  for call in calls {
    call.make(edit first)
    model.homes = first.population().homes.map(home => Int(home))
    resize(edit first, edit model, edit rng)
  }

  for id, move in first.moves {
    for change in first.capacity_changes.filter(change => change.moves_before == id) {
      again.set_capacity(change.place, change.new_capacity)
    }

    expect again.step() == move
  }
}

test "every option that ties in the model is taken for some seed" (
  seed: Int,
  choice: Choice,
  is_roomy: Bool,
) {
  world = if is_roomy { roomy_model(seed, 3) } else { random_model(seed, 3, true, true) }
  model = Model { ..world.with_reaches(), choice }
  (start, rules) = (model.population(), model.rules())
  var untaken = Set.of(start.agents.flat_map(agent => model.favorites(agent)))

  // No option has less than one chance in 500.
  for attempt in 0..20_000 {
    if untaken.is_empty() { break }
    var simulation = Simulation(start, rules, attempt, choice)
    untaken.swap_remove((try simulation.step()).change())
  }

  expect untaken.is_empty()
}

test "every distance agrees with the model" (seed: Int) {
  model = random_model(seed, 0, true, true)
  places = Places(model.capacities, model.links)
  for from in 0..places.count() {
    for to in 0..places.count() {
      expect places.distance(from, to) == model.links_between(from, to)
    }
  }
}

test "the model's worlds have plenty of moves, trades and chains" {
  var moves = List<Move>()
  for seed in 0..300 {
    moves.extend(replay(random_model(seed, 2, true, true), seed))
  }

  expect moves.count(move => move.partner is none) > 100
  expect moves.count(move => move.partner is not none) > 100
  expect moves.count(move => not move.unsettled.is_empty()) > 100
  expect moves.count(move => move.prompted_by() is not none) > 100
}

test "with reaches, the model's worlds still have moves and trades, and hold many back" {
  var moves = List<Move>(), held_back = 0
  for seed in 0..300 {
    model = random_model(seed, 2, true, true).with_reaches()
    moves.extend(replay(model, seed))
    held_back += Simulation(model.population(), model.rules(), seed).held_back().size
  }

  expect moves.count(move => move.partner is none) > 100
  expect moves.count(move => move.partner is not none) > 30
  expect held_back > 100
}

test "changes of capacity get many of the model's worlds moving that began settled" {
  var woken = 0
  for seed in 0..300 {
    model = random_model(seed, 2, true, true)
    if not Simulation(model.population(), model.rules(), seed).is_settled() { continue }
    if not replay(Model { ..model, is_resized: true }, seed).is_empty() { woken += 1 }
  }

  expect woken > 20
}

fn Model.are_neighbors(self, a: Int, b: Int) -> Bool {
  (here, there) = (@homes[a], @homes[b])
  a != b and (here == there or @links.has((here, there)) or @links.has((there, here)))
}

fn Model.sorting(self, groups: [Int]) -> Sorting {
  agents = List.filled_by(@homes.size, agent => agent)
  var neighbor_pairs = 0, like_pairs = 0, unmixed_agents = 0, labels = copy agents
  for a in agents {
    around = agents.filter(b => @are_neighbors(a, b))
    if not around.is_empty() and around.all(b => groups[b] == groups[a]) { unmixed_agents += 1 }
    for b in around.filter(b => b < a) {
      neighbor_pairs += 1
      if groups[a] != groups[b] { continue }
      like_pairs += 1
      labels = labels.map(label => if label == labels[a] { labels[b] } else { label })
    }
  }

  Sorting {
    neighbor_pairs,
    like_pairs,
    unmixed_agents,
    cluster_count: Set.of(labels).size,
    largest_cluster: agents.map(a => labels.count(label => label == a)).max() else 0,
  }
}

test "the measures of sorting agree with the model" (seed: Int, more_groups: Few) {
  model = random_model(seed, 0, true, true)
  groups = List.filled_by(model.homes.size, agent => agent % (more_groups + 1))
  population = Population(Places(model.capacities, model.links), groups, model.homes)
  expect Sorting.of(population, group => group) == model.sorting(groups)
}

// Only the shuffles come from the package. The model measures each of them.
fn Model.compare(
  self,
  groups: [Int],
  baseline: Baseline,
  measure: fn(Sorting) -> F64,
) -> Comparison {
  population = Population(Places(@capacities, @links), groups.list(), @homes)
  baseline.compare(population, shuffled => {
    expect shuffled.places == population.places and shuffled.agents == population.agents
    if baseline.seats == :occupied { expect shuffled.homes.sorted() == @homes.sorted() }
    measure(Model { ..self, homes: shuffled.homes.map(home => Int(home)) }.sorting(groups))
  })
}

test "each comparison agrees with the model, on the baseline that was given" (
  seed: Int,
  more_groups: Few,
  seats: Seats,
) {
  model = random_model(seed, 0, true, true)
  groups = List.filled_by(model.homes.size, agent => agent % (more_groups + 1))
  population = Population(Places(model.capacities, model.links), groups, model.homes)
  baseline = Baseline { shuffles: 5, seed, seats }
  compared = Clustering.of(population, group => group, baseline)
  expect compared.unmixed_agents
    == model.compare(groups, baseline, each => F64(each.unmixed_agents))
  expect compared.cluster_count == model.compare(groups, baseline, each => F64(each.cluster_count))
  expect compared.largest_cluster
    == model.compare(groups, baseline, each => F64(each.largest_cluster))

  // Here -1 stands for no share.
  shares = model.compare(groups, baseline, each => {
    if each.neighbor_pairs == 0 { -1.0 } else { F64(each.like_pairs) / F64(each.neighbor_pairs) }
  })

  shuffled = shares.shuffled.filter(share => share >= 0.0)
  if shares.observed < 0.0 or shuffled.is_empty() {
    expect compared.like_share is none
  } else {
    expect compared.like_share == Comparison { observed: shares.observed, shuffled }
  }
}
