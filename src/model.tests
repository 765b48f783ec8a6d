// Small random stories, and a slow player that tries every way through them and works out what
// the report should say. It's written from README.md, and uses none of the program's code.

type SceneNumber = Int where 0 <= it <= 4
type Level = Int where 0 <= it <= 12
type Share = Int where -100 <= it <= 100
type Amount = Int where -14 <= it <= 14

pub type Mode = down | nearest | even | up

pub table Sign | text: Str {
  ge           | ">="
  le           | "<="
  gt           | ">"
  lt           | "<"
  eq           | "="
  ne           | "!="
}

pub data Fork { from: SceneNumber, skip: Bool, x: Share, y: Share }
pub data Need { is_on_x: Bool, sign: Sign, bound: Level }
pub data Gate { scene: SceneNumber, need: Need }

pub type Effect = percent(Share) | points(Amount) | set(Level)

// Gives one of the choices another effect on a trait. Choices are counted round and round.
pub data Deal { choice: u8, is_on_x: Bool, effect: Effect }

// Adds to the `if` of one of the choices.
pub data Lock { choice: u8, need: Need }

// Scenes s0 to s5, of which s5 is the ending, and traits x in 0..12 and y in -3..20. Each scene has
// a choice that leads to the next, and the forks add more.
pub data Plan {
  mode: Mode,
  x: Level,
  y: Level,
  spine: [(Share, Share); 5],
  forks: Forks,
  gates: Gates,
  deals: Deals = [],
  locks: Locks = [],
}

type Forks = List<Fork> where it.size <= 10
type Gates = List<Gate> where it.size <= 4
type Deals = List<Deal> where it.size <= 8
type Locks = List<Lock> where it.size <= 4

pub const scene_count = 6

pub data Move { label: Text, from: Int, to: Int, x: Effect, y: Effect, needs: List<Need> = [] }

pub fn Plan.moves(self) -> List<Move> {
  var moves = List<Move>()
  for from, (x, y) in @spine {
    moves.push(Move { label: "go{from}", from, to: from + 1, x: :percent(x), y: :percent(y) })
  }

  for n, fork in @forks {
    to = if fork.skip and fork.from < 4 { fork.from + 2 } else { fork.from + 1 }
    moves.push(Move {
      label: "fork{n}",
      from: fork.from,
      to,
      x: :percent(fork.x),
      y: :percent(fork.y),
    })
  }

  for deal in @deals {
    edit move = moves[Int(deal.choice) % moves.size]
    if deal.is_on_x { move.x = deal.effect } else { move.y = deal.effect }
  }

  for lock in @locks { moves[Int(lock.choice) % moves.size].needs.push(lock.need) }

  moves
}

fn signed(number: Int) -> Text { "{if number > 0 { "+" } else { "" }}{number}" }

fn change_text(stat: Str, effect: Effect) -> List<Text> {
  match effect {
    :percent(0) | :points(0) => []
    :percent(percent) => ["{stat} {signed(percent)}%"]
    :points(points) => ["{stat} {signed(points)}"]
    :set(value) => ["{stat} = {value}"]
  }
}

fn needs_text(needs: [Need]) -> Text {
  needs
    .map(need => "{if need.is_on_x { "x" } else { "y" }} {need.sign.text} {need.bound}")
    .join(" and ")
}

fn clause(keyword: Str, needs: [Need]) -> Text {
  if needs.is_empty() { "" } else { " {keyword} {needs_text(needs)}" }
}

// The file lists the start and then the other scenes backward, so that they have to be sorted.
pub const file_order: List<Int> = [0, 5, 4, 3, 2, 1]

pub fn Plan.file(self) -> Text {
  var file = "rounding {@mode.name}\ntrait x 0..12 starts {@x}\ntrait y -3..20 starts {@y}\n"
  for scene in file_order {
    file.add("{if scene == 5 { "ending" } else { "scene" }} s{scene}")
    file.add(clause("requires", @gates_of(scene)))
    for move in @moves().filter(move => move.from == scene) {
      changes = (change_text("x", move.x) + change_text("y", move.y)).join(", ")
      file.add(
        "\nchoice {move.label} -> s{move.to}{clause("if", move.needs)}{if changes.is_empty() { "" } else { ": " }}{changes}"
      )
    }

    file.add("\n")
  }

  file
}

pub fn Plan.gates_of(self, scene: Int) -> List<Need> {
  @gates.filter(gate => gate.scene + 1 == scene).map(gate => gate.need)
}

// The value and the result are in parts of `one`, which has to be fine enough to need no rounding.
fn exactly_moved(value: Int, effect: Effect, low: Int, high: Int, one: Int) -> Int {
  match effect {
    :percent(percent) if percent > 0 => value + (high * one - value) * percent / 100
    :percent(percent) => value + (value - low * one) * percent / 100
    :points(points) if points > 0 => min(value + points * one, high * one)
    :points(points) => max(value + points * one, low * one)
    :set(chosen) => chosen * one
  }
}

fn Plan.moved(self, value: Int, effect: Effect, low: Int, high: Int) -> Int {
  :percent(percent) = effect else return exactly_moved(value, effect, low, high, one: 1)
  hundredths = if percent > 0 { (high - value) * percent } else { (value - low) * -percent }
  (whole, rest) = (hundredths / 100, hundredths % 100)
  goes_up = match @mode {
    :down => false
    :nearest => rest >= 50
    :even => rest > 50 or (rest == 50 and whole % 2 == 1)
    :up => rest > 0
  }

  value + percent.sign() * (whole + Int(goes_up))
}

fn Need.passes(self, x: Int, y: Int, one: Int = 1) -> Bool {
  gap = (if @is_on_x { x } else { y }) - @bound * one
  match @sign {
    :ge => gap >= 0
    :le => gap <= 0
    :gt => gap > 0
    :lt => gap < 0
    :eq => gap == 0
    :ne => gap != 0
  }
}

// How far the trait would have to move to pass, found by trying each distance in turn.
fn Need.points_missing(self, x: Int, y: Int) -> Int {
  var points = 0
  while not @passes(x + points, y + points) and not @passes(x - points, y - points) { points += 1 }
  points
}

pub data Player { scene: Int, x: Int, y: Int }

pub fn Plan.first_player(self) -> Player { Player { scene: 0, x: @x, y: @y } }

pub fn Move.is_offered_to(self, player: Player, one: Int = 1) -> Bool {
  @from == player.scene and @needs.all(need => need.passes(player.x, player.y, one))
}

// Where a choice would put a player, if the scene that it leads to let everyone in.
pub fn Plan.attempt(self, player: Player, move: Move) -> Player {
  Player { scene: move.to, x: @moved(player.x, move.x, 0, 12), y: @moved(player.y, move.y, -3, 20) }
}

// Returns none if the player can't take this choice.
pub fn Plan.play(self, player: Player, move: Move) -> Player? {
  next = @attempt(player, move)
  is_let_in = @gates_of(move.to).all(gate => gate.passes(next.x, next.y))
  if move.is_offered_to(player) and is_let_in { next } else { none }
}

pub fn Plan.is_stuck(self, player: Player) -> Bool {
  player.scene != 5 and @moves().all(move => @play(player, move) is none)
}

// Whether a scene is the ending, or has a choice that asks for nothing.
pub fn Plan.is_plainly_safe(self, scene: Int) -> Bool {
  scene == 5
    or @moves()
      .any(move => move.from == scene and move.needs.is_empty() and @gates_of(move.to).is_empty())
}

// One player for each way of playing, finished or not.
pub fn Plan.players(self) -> List<Player> {
  moves = @moves()
  var players: List<Player> = [@first_player()], next = 0
  while next < players.size {
    players.append(moves.filter_map(move => @play(players[next], move)))
    next += 1
  }

  players
}

pub fn Plan.players_in(self, scene: Int) -> List<Player> {
  @players().filter(player => player.scene == scene)
}

// Whether any requirement or `if` names the trait x, or the trait y.
pub fn Plan.tests(self, name: Str) -> Bool {
  needs = @gates.map(gate => gate.need) + @locks.map(lock => lock.need)
  needs.any(need => need.is_on_x == (name == "x"))
}

pub fn Plan.states_in(self, scene: Int) -> Set<(Int, Int)> {
  Set.of(@players_in(scene).map(player => (player.x, player.y)))
}

// The first scene that has more states than the limit, or `scene_count` if they all fit.
pub fn Plan.first_crowded(self, limit: Int?) -> Int {
  most = limit else return scene_count
  List.filled_by(scene_count, scene => @states_in(scene).size).find_where(size => size > most)
    else scene_count
}

// The labels of the choices that a player could take if nothing were rounded. No route has more
// than five choices, so ten decimal places are exact.
pub fn Plan.taken_without_rounding(self) -> Set<Text> {
  one = 10_000_000_000
  moves = @moves()
  var taken = Set<Text>()
  var players: List<Player> = [Player { scene: 0, x: one * @x, y: one * @y }], next = 0
  while next < players.size {
    player = players[next]
    for move in moves.filter(move => move.is_offered_to(player, one)) {
      x = exactly_moved(player.x, move.x, 0, 12, one)
      y = exactly_moved(player.y, move.y, -3, 20, one)
      if @gates_of(move.to).all(gate => gate.passes(x, y, one)) {
        players.push(Player { scene: move.to, x, y })
        taken.add(move.label)
      }
    }

    next += 1
  }

  taken
}

// Whether a player could get to each scene if nothing were rounded.
pub fn Plan.reached_without_rounding(self) -> List<Bool> {
  taken = @taken_without_rounding()
  List.filled_by(
    scene_count,
    scene => scene == 0 or @moves().any(move => move.to == scene and taken.has(move.label)),
  )
}

fn Plan.line_of(self, move: Move) -> Int {
  at = @file().lines().find_where(line => line.starts_with("choice {move.label} "))
    else panic("the file has each choice")
  at + 1
}

pub fn Plan.moves_in_file_order(self) -> List<Move> { @moves().sorted_by(move => @line_of(move)) }

// How the report names a choice.
pub fn Plan.quote(self, move: Move) -> Text { "\"{move.label}\" (line {@line_of(move)})" }

// How the report names a scene.
pub fn Plan.title_of(self, scene: Int) -> Text {
  at = @file().lines().find_where(line => line.words().get(1) == "s{scene}")
    else panic("the file has each scene")
  "s{scene} (line {at + 1})"
}

// Follows a printed route, checks each of its steps, and returns the player at its end.
pub fn Plan.replay(self, steps: [Text]) -> Player {
  var player: Player = @first_player()
  expect steps[0] == "start in s0: x {player.x}, y {player.y}"
  for step in steps[1..] {
    move = @moves().first_where(move => step.starts_with("\"{move.label}\""))
      else panic("a step begins with its choice")
    player = @play(player, move) else panic("a printed choice can be taken")
    expect step == "{@quote(move)} -> s{player.scene}: x {player.x}, y {player.y}"
  }

  player
}

// What the slow player makes of one of a choice's changes, for some of the players in its scene.
pub data Trial {
  words: Text,       // The report's entry, up to its values.
  stuck: List<Int>,  // The values, in order, at which it does nothing though there's distance left.
  has_worked: Bool,
}

pub fn Plan.try_change(self, move: Move, name: Str, players: [Player]) -> Trial {
  (effect, low, high) = if name == "x" { (move.x, 0, 12) } else { (move.y, -3, 20) }
  percent = if effect is :percent(share) { share } else { 0 }
  goal = if percent > 0 { high } else { low }
  turns = players.map(player => (player, @attempt(player, move)))
  pairs = turns.map(((was, now)) => if name == "x" { (was.x, now.x) } else { (was.y, now.y) })
  stuck = pairs.filter(((was, now)) => percent != 0 and was == now and was != goal)
  change = "{name} {if percent > 0 { "+" } else { "-" }}{percent.abs()}%"
  Trial {
    words: "{@quote(move)}: {change} does nothing at {name} ",
    stuck: stuck.map(pair => pair.0).sorted(),
    has_worked: pairs.any(((was, now)) => was != now),
  }
}

// The players that a choice is judged on.
pub fn Plan.judged_on(self, move: Move, present: [Player]) -> List<Player> {
  able = present.filter(player => @play(player, move) is not none)
  if able.is_empty() { present.filter(player => move.is_offered_to(player)) } else { able }
}

pub fn Trial.entry(self) -> Text? {
  (lowest, highest) = (try @stuck.first(), try @stuck.last())
  if lowest == highest { "{@words}{lowest}" } else { "{@words}{lowest} to {highest}" }
}

// Whether the values in an entry are ones at which the change really does nothing.
pub fn Trial.confirms(self, entry: Str) -> Bool {
  values = entry.trim_prefix(@words).split_text(" to ")
  values.all(value => value.to_int() is some(number) and @stuck.has(number))
}

// Each way to name these needs and the player who's closest to them. Several may be closest.
pub fn near_misses(start: Str, needs: [Need], players: [Player]) -> List<Text> {
  misses =
    players.map(player => (player, needs.sum(need => need.points_missing(player.x, player.y))))
  fewest = misses.map(miss => miss.1).min() else return []
  misses.filter(miss => miss.1 == fewest).map(((player, _)) => {
    "{start} {needs_text(needs)}. The closest a player comes is x {player.x}, y {player.y}."
  })
}

// Where a choice would put each player who meets its `if`.
pub fn Plan.arrivals_by(self, move: Move) -> List<Player> {
  @players().filter(player => move.is_offered_to(player)).map(player => @attempt(player, move))
}

// Each reason that the slow player would accept for a dead scene.
pub fn Plan.reasons_for(self, scene: Int) -> List<Text> {
  moves = @moves().filter(move => move.to == scene and not @states_in(move.from).is_empty())
  if moves.is_empty() { return ["Only dead scenes lead here."] }
  arrivals = moves.flat_map(move => @arrivals_by(move))
  if arrivals.is_empty() { return ["Only dead choices lead here."] }
  near_misses("It requires", @gates_of(scene), arrivals)
}
