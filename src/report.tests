import ./fixtures { SmallLimit, example, no_limit, read_lines }
import ./model { Fork, Gate, Move, Need, Plan, Player, Sign }
import ./sagas { Answer, Saga }

fn report_on(file: Str, limit: Int? = none) -> Report {
  report(Search.run(read_lines(file), limit else no_limit), ignored: [])
}

// The lines below a heading, without their indentation.
fn Report.section(self, heading: Str) -> List<Text> {
  body = @text.cut_text("\n{heading}\n").1 else return []
  body.cut_text("\n\n").0.lines().map(line => "{line.trim()}")
}

// The entries below a heading, each as its title and then the lines below that.
fn Report.entries(self, heading: Str) -> List<List<Text>> {
  var entries = List<List<Text>>()
  body = @text.cut_text("\n{heading}\n").1 else return []
  for line in body.cut_text("\n\n").0.lines() {
    if not line.starts_with("    ") { entries.push([]) }
    entries[entries.size - 1].push("{line.trim()}")
  }

  entries
}

fn line_of(file: Str, move: Move) -> Int {
  at = file.lines().find_where(line => line.starts_with("choice {move.label} "))
    else panic("the file has each choice")
  at + 1
}

test "a printed route replays to the printed values" (plan: Plan, limit: SmallLimit?) {
  found = report_on(plan.file(), limit)
  printed = found.section("Routes to endings")
  unreached = found.section("Dead scenes") + found.section("Undecided scenes")
  expect printed.is_empty() == unreached.has(title_of(plan, 5))
  if limit is none { expect printed.is_empty() == plan.states_in(5).is_empty() }
  if printed.is_empty() { return }

  expect replayed(plan, printed[1..]).scene == 5
}

// Follows a printed route, checks each of its steps, and returns the player at its end.
fn replayed(plan: Plan, steps: [Text]) -> Player {
  var player: Player = plan.first_player()
  expect steps[0] == "start in s0: x {player.x}, y {player.y}"
  for step in steps[1..] {
    move = plan.moves().first_where(move => step.starts_with("\"{move.label}\""))
      else panic("a step begins with its choice")
    player = plan.play(player, move) else panic("a printed choice can be taken")
    line = line_of(plan.file(), move)
    expect step == "\"{move.label}\" (line {line}) -> s{player.scene}: x {player.x}, y {player.y}"
  }

  player
}

test "each reachable ending has a route, in the file's order" {
  found = report_on("scene a\nchoice C -> c\nchoice B -> b\nending b\nending lost\nending c")
  expect found.section("Routes to endings") == [
    "b (line 4)",
    "start in a",
    "\"B\" (line 3) -> b",
    "c (line 6)",
    "start in a",
    "\"C\" (line 2) -> c",
  ]
}

// Players get to `hall` with x at 96 or 50, and y at 0.
fn report_on_hall(choice: Str, limit: Int? = none) -> Report {
  lines = """
    trait x 0..100 starts 0; trait y 0..100 starts 0
    scene a; choice High -> hall: x +96%; choice Half -> hall: x +50%
    scene hall; choice On -> close; choice On -> open; {choice}
    ending open; ending close requires x > 90
    """
  report_on(lines, limit)
}

test "a change that does nothing for every player is a problem" {
  found = report_on_hall("choice Hug -> close: x +10%, y +50%")
  expect found.outcome == :has_problems
  expect found.section(stall_heading(:everyone))
    == ["\"Hug\" (line 9): x +10% does nothing at x 96"]
}

test "a change that works for some players is only a note" {
  found = report_on_hall("choice Hug -> open: x +10%")
  expect found.outcome == :clean
  expect found.section(stall_heading(:some_players))
    == ["\"Hug\" (line 9): x +10% does nothing at x 96"]
}

test "a change is undecided if the limit may hide a player for whom it works" {
  found = report_on_hall("choice Hug -> open: x +10%", limit: 1)
  expect found.outcome == :undecided and found.section(stall_heading(:everyone)).is_empty()
  expect found.section(stall_heading(:undecided))
    == ["\"Hug\" (line 9): x +10% does nothing at x 96"]
}

test "a change is unchecked if nobody who was found can take it, unless it can't stall" {
  found = report_on_hall("choice Hug -> low: x -10%, y +50%; ending low requires x < 50", limit: 1)
  expect found.section(stall_heading(:unchecked)) == ["\"Hug\" (line 9): x -10%"]
}

test "a change is unchecked if all who were found are at the end of its range" {
  found = report_on_hall("choice Calm -> open: y -10%", limit: 1)
  expect found.outcome == :undecided
  expect found.section(stall_heading(:unchecked)) == ["\"Calm\" (line 9): y -10%"]
}

test "a limit doesn't put a change in doubt once it's seen to work" {
  expect report_on_hall("choice Hug -> open: y +10%", limit: 1).outcome == :clean
}

test "a choice that nobody can take, because it rounds to nothing, is listed" {
  found = report_on(
    "trait x 0..100 starts 96\nscene a\nchoice Hug -> b: x +10%\nending b requires x > 96"
  )
  expect found.section(stall_heading(:everyone))
    == ["\"Hug\" (line 3): x +10% does nothing at x 96"]
}

test "such a choice is only judged on the players who meet its `if`" {
  high = report_on_hall("choice Hug -> top if x > 90: x +10%; ending top requires x = 100")
  expect high.section(stall_heading(:everyone)) == ["\"Hug\" (line 9): x +10% does nothing at x 96"]
  expect not report_on_hall("choice Hug -> close if x {each("= 50", "= 0")}: x +10%").text
    .contains("no effect")
}

test "each of eight traits is judged" {
  traits = List.filled_by(8, n => "trait t{n} 0..9 starts {n}\n").join("")
  n = each(0..8)
  found = report_on("{traits}scene a\nchoice Go -> b: t{n} +1%\nending b")
  expect found.section(stall_heading(:everyone))
    == ["\"Go\" (line 10): t{n} +1% does nothing at t{n} {n}"]
}

test "a trait at the end of its range has lost nothing to rounding" {
  found = report_on_hall("choice Calm -> open: y -10%")
  expect found.outcome == :clean and not found.text.contains("no effect")
}

test "points and set values are never listed as doing nothing, or put in doubt" {
  found =
    report_on_hall("choice Pay -> open: {each("y -10", "y = 0", "x = 96")}", each(1, no_limit))
  expect not found.text.contains("no effect") and not found.text.contains("couldn't be checked")
  expect found.outcome == :clean
}

test "a player who can't take a choice isn't counted when the limit hides one who can" {
  file = """
    rounding down
    trait x 0..100 starts 50
    scene a
    choice high -> b: x +90%
    choice mid -> b: x -10%
    choice low -> b: x -60%
    scene b
    choice nudge -> c: x +5%
    ending c requires x < 30
    """
  expect not report_on(file, each(2, 3)).text.contains("no effect")
  expect report_on(file, 1).section(stall_heading(:undecided))
    == ["\"nudge\" (line 8): x +5% does nothing at x 95"]
}

// What the slow player makes of one of a choice's changes, for some of the players in its scene.
data Trial {
  words: Text,       // The report's entry, up to its values.
  stuck: List<Int>,  // The values, in order, at which it does nothing though there's distance left.
  has_worked: Bool,
}

fn try_change(plan: Plan, move: Move, name: Str, players: [Player]) -> Trial {
  (effect, low, high) = if name == "x" { (move.x, 0, 12) } else { (move.y, -3, 20) }
  percent = if effect is :percent(share) { share } else { 0 }
  goal = if percent > 0 { high } else { low }
  turns = players.map(player => (player, plan.attempt(player, move)))
  pairs = turns.map(((was, now)) => if name == "x" { (was.x, now.x) } else { (was.y, now.y) })
  stuck = pairs.filter(((was, now)) => percent != 0 and was == now and was != goal)
  change = "{name} {if percent > 0 { "+" } else { "-" }}{percent.abs()}%"
  Trial {
    words: "\"{move.label}\" (line {line_of(plan.file(), move)}): {change} does nothing at {name} ",
    stuck: stuck.map(pair => pair.0).sorted(),
    has_worked: pairs.any(((was, now)) => was != now),
  }
}

// The players that a choice is judged on.
fn judged_on(plan: Plan, move: Move, present: [Player]) -> List<Player> {
  able = present.filter(player => plan.play(player, move) is not none)
  if able.is_empty() { present.filter(player => move.is_offered_to(player)) } else { able }
}

fn Trial.entry(self) -> Text? {
  (lowest, highest) = (try @stuck.first(), try @stuck.last())
  if lowest == highest { "{@words}{lowest}" } else { "{@words}{lowest} to {highest}" }
}

// Whether the values in an entry are ones at which the change really does nothing.
fn Trial.confirms(self, entry: Str) -> Bool {
  values = entry.trim_prefix(@words).split_text(" to ")
  values.all(value => value.to_int() is some(number) and @stuck.has(number))
}

test "lists the same stalled changes as trying every way to play" (plan: Plan) {
  players = plan.players()
  var always = List<Text>(), sometimes = List<Text>()
  for move in plan.moves().sorted_by(move => line_of(plan.file(), move)) {
    judged = judged_on(plan, move, players.filter(player => player.scene == move.from))
    for name in ["x", "y"] {
      trial = try_change(plan, move, name, judged)
      entry = trial.entry() else continue
      if trial.has_worked { sometimes.push(entry) } else { always.push(entry) }
    }
  }

  found = report_on(plan.file())
  expect found.section(stall_heading(:everyone)) == always
  expect found.section(stall_heading(:some_players)) == sometimes
}

// Under a limit, a choice whose scene fitted gets the slow player's answer. One that's further on
// may be left out or undecided, but what's said of it has to be true, and so does the outcome.
fn expect_true_stalls(plan: Plan, limit: Int) {
  players = plan.players()
  first_crowded = plan.first_crowded(limit)
  found = report_on(plan.file(), limit)
  if found.outcome != :undecided { expect found.outcome == report_on(plan.file()).outcome }
  for move in plan.moves() {
    present = players.filter(player => player.scene == move.from)
    for name in ["x", "y"] {
      trial = try_change(plan, move, name, judged_on(plan, move, present))
      for extent in Extent.all {
        listed =
          found.section(stall_heading(extent)).first_where(entry => entry.starts_with(trial.words))
        is_right = extent == if trial.has_worked { :some_players } else { :everyone }
        if move.from < first_crowded {
          expect listed == if is_right { trial.entry() } else { none }
        } else if listed is some(entry) and extent == :undecided {
          offered = present.filter(player => move.is_offered_to(player))
          expect try_change(plan, move, name, offered).confirms(entry)
        } else if listed is some(entry) {
          expect extent == :some_players and is_right and trial.confirms(entry)
        }
      }
    }
  }
}

test "a limit may hide a stalled change, but never invents one" (plan: Plan, limit: SmallLimit) {
  expect_true_stalls(plan, limit)
}

// Three players get to s1, in every order, and a requirement on s2 lets in each one, each two, all
// or none of them.
test "nor does it when the players who were kept can't take the choice" {
  cuts = [-5, -50, -90]
  (first, turn) = (each(0..3), each(1, 2))
  expect_true_stalls(
    Plan {
      mode: :down,
      x: 11,
      y: 0,
      spine: [(cuts[first], 0), (20, 0), (0, 0), (0, 0), (0, 0)],
      forks: [1, 2].map(n => Fork { from: 0, skip: false, x: cuts[(first + n * turn) % 3], y: 0 }),
      gates: [
        Gate {
          scene: 1,
          need: Need { is_on_x: true, sign: each(Sign.eq, :ne), bound: each(0, 4, 7, 11) },
        },
      ],
    },
    limit: each(1..=3),
  )
}

test "a dead scene says what keeps players out" {
  found = report_on("""
    trait x 0..100 starts 0
    trait y 0..100 starts 0
    scene a
      choice One -> b: x +80%
      choice Both -> b: x +45%, y +48%
    scene b
      choice Skip -> vault
      choice Try -> vault: y +2%
    scene vault requires x >= 50 and y > 50
      choice On -> treasure
    ending treasure
    ending lost
    """)
  expect found.section("Dead scenes") == [
    "vault (line 9)",
    "It requires x >= 50 and y > 50. The closest a player comes is x 45, y 49.",
    words_for(:cleared),
    "treasure (line 11)",
    "Only dead scenes lead here.",
    words_for(:cleared),
    "lost (line 12)",
    "No choice leads here.",
    words_for(:cleared),
  ]
}

test "the start is dead if the first values don't meet its requirements" {
  expect report_on("trait x 0..9 starts 3\nending a requires x != 3").section("Dead scenes")
    == ["a (line 2)", "It requires x != 3. The closest a player comes is x 3.", words_for(:cleared)]
}

test "rounding is blamed for a scene that exact values would reach, and for those behind it" {
  found = report_on("""
    rounding down
    trait x 0..100 starts 91
    scene a
      choice On -> b: x +10%
    scene b
      choice On -> c: x +10%
    scene c requires x >= 92
      choice On -> d
    ending d
    """)
  expect found.section("Dead scenes") == [
    "c (line 7)",
    "It requires x >= 92. The closest a player comes is x 91.",
    "Rounding is the cause: without it, a player could get here.",
    "d (line 9)",
    "Only dead scenes lead here.",
    "Rounding is the cause: without it, a player could get here.",
  ]
}

test "a story with prices, a pass and an `if` on each way out is sound" {
  expect report_on(example("market.story"))
    == Report { text: example("market.report"), outcome: :clean }
}

test "a half goes to the even number, in a range that has negative values" {
  expect report_on(example("even.story"))
    == Report { text: example("even.report"), outcome: :clean }
}

test "a start that lets nobody in leaves every scene dead" {
  expect report_on(example("shut.story"))
    == Report { text: example("shut.report"), outcome: :has_problems }
}

test "the limit leaves one change undecided and another unchecked" {
  expect report_on(example("hug.story"), limit: 1)
    == Report { text: example("hug.report"), outcome: :undecided }
}

test "rounding is neither blamed nor cleared when twelve places can't tell" {
  expect report_on(example("brink.story"))
    == Report { text: example("brink.report"), outcome: :has_problems }
}

test "a dead choice is told what it needs, and its cause" {
  name = each("toll", "vault", "inn", "court")
  expect report_on(example("{name}.story"))
    == Report { text: example("{name}.report"), outcome: :has_problems }
}

test "the limit leaves a choice undecided, and a scene whose choices all ask for something" {
  expect report_on(example("night.story"), limit: 1)
    == Report { text: example("night.report"), outcome: :undecided }
  expect report_on(example("night.story")).outcome == :clean
}

test "a dead choice alone is a problem, and an undecided one alone leaves the story undecided" {
  choice = "choice Hug -> open if x = {each(0, 97)}"
  expect report_on_hall(choice).outcome == :has_problems
  expect report_on_hall(choice, limit: 1).outcome == :undecided
}

test "a choice is dead even if the limit leaves its target undecided" {
  found = report_on(
    """
      trait x 0..9 starts 0
      scene a; choice Low -> b: x +1; choice High -> b: x +2; choice Skip -> c
      scene b; choice On -> c
      ending c requires x = 2
      """,
    limit: 1,
  )
  expect found.section("Undecided scenes") == ["c (line 8)"]
  expect found.section("Dead choices") == [
    "\"Skip\" (line 5)",
    "c requires x = 2. The closest a player comes is x 0.",
    words_for(:cleared),
  ]
}

test "an ending that needs two traded traits is told why it's dead" {
  name = each("crown", "crown-lost", "voyage", "seesaw")
  expect report_on(example("{name}.story"))
    == Report { text: example("{name}.report"), outcome: :has_problems }
}

test "so is one whose price a player meets exactly, or just misses" {
  name = each("price", "short")
  expect report_on(example("{name}.story"))
    == Report { text: example("{name}.report"), outcome: :has_problems }
}

table words_for(answer: Answer) -> Str {
  :blamed    => "Rounding is the cause: without it, a player could get here."
  :cleared   => "It would be dead without rounding too."
  :undecided => "Whether rounding is the cause couldn't be decided."
}

test "so is one in a drawn story, unless that hangs on a thousandth of a range" (seed: u64) {
  saga = Saga.draw(seed, max_scenes: 14, ranges: [(0, 100)])
  fair = saga.fair_answers()
  found = report_on(saga.file())
  for entry in found.entries("Dead choices") {
    answers = fair.get(entry[0].cut(' ').0.trim_chars(ascii_set("\""))) else continue
    expect answers.any(answer => entry[2] == words_for(answer).replace("get here", "take it"))
  }

  for entry in found.section("Dead scenes").chunks(3) {
    if fair.get(entry[0].cut(' ').0) is some(answers) {
      expect answers.any(answer => entry[2] == words_for(answer))
    }
  }
}

// Each way to name these needs and the player who's closest to them. Several may be closest.
fn near_misses(start: Str, needs: [Need], players: [Player]) -> List<Text> {
  misses =
    players.map(player => (player, needs.sum(need => need.points_missing(player.x, player.y))))
  fewest = misses.map(miss => miss.1).min() else return []
  misses.filter(miss => miss.1 == fewest).map(((player, _)) => {
    "{start} {model.needs_text(needs)}. The closest a player comes is x {player.x}, y {player.y}."
  })
}

// Where a choice would put each player who meets its `if`.
fn arrivals_by(plan: Plan, move: Move) -> List<Player> {
  plan.players()
    .filter(player => move.is_offered_to(player))
    .map(player => plan.attempt(player, move))
}

// Each reason that the slow player would accept for a dead scene.
fn reasons_for(plan: Plan, scene: Int) -> List<Text> {
  moves = plan.moves().filter(move => move.to == scene and not plan.states_in(move.from).is_empty())
  if moves.is_empty() { return ["Only dead scenes lead here."] }
  arrivals = moves.flat_map(move => arrivals_by(plan, move))
  if arrivals.is_empty() { return ["Only dead choices lead here."] }
  near_misses("It requires", plan.gates_of(scene), arrivals)
}

fn title_of(plan: Plan, scene: Int) -> Text {
  at = plan.file().lines().find_where(line => line.words().get(1) == "s{scene}")
    else panic("the file has each scene")
  "s{scene} (line {at + 1})"
}

test "explains the same dead scenes as trying every way to play" (plan: Plan, limit: SmallLimit?) {
  first_crowded = plan.first_crowded(limit)
  could_be_reached = plan.reached_without_rounding()
  dead =
    model.file_order.filter(scene => scene < first_crowded and plan.states_in(scene).is_empty())
  printed = report_on(plan.file(), limit).section("Dead scenes")
  expect printed.size == 3 * dead.size
  for n, scene in dead {
    expect printed[3 * n] == title_of(plan, scene)
    expect reasons_for(plan, scene).has(printed[3 * n + 1])
    expect printed[3 * n + 2]
      == if could_be_reached[scene] {
        "Rounding is the cause: without it, a player could get here."
      } else {
        "It would be dead without rounding too."
      }
  }
}

test "explains the same dead choices as trying every way to play" (plan: Plan, limit: SmallLimit?) {
  found = report_on(plan.file(), limit)
  (listed, doubted) = (found.entries("Dead choices"), found.section("Undecided choices"))
  first_crowded = plan.first_crowded(limit)
  (players, could_be_taken) = (plan.players(), plan.taken_without_rounding())
  var dead = List<Text>(), in_doubt = List<Text>()
  for move in plan.moves().sorted_by(move => line_of(plan.file(), move)) {
    title = "\"{move.label}\" (line {line_of(plan.file(), move)})"
    present = players.filter(player => player.scene == move.from)
    is_taken = present.any(player => plan.play(player, move) is not none)
    if present.is_empty() or found.section("Undecided scenes").has(title_of(plan, move.from)) {
      continue
    }

    if move.from >= first_crowded {
      if not is_taken or doubted.has(title) { in_doubt.push(title) }
      continue
    }

    arrivals = arrivals_by(plan, move)
    is_target_dead = move.to < first_crowded and plan.states_in(move.to).is_empty()
    if is_taken or (is_target_dead and not arrivals.is_empty()) { continue }
    dead.push(title)
    reasons = if arrivals.is_empty() {
      near_misses("It needs", move.needs, present)
    } else {
      near_misses("s{move.to} requires", plan.gates_of(move.to), arrivals)
    }

    cause = if could_be_taken.has(move.label) {
      "Rounding is the cause: without it, a player could take it."
    } else {
      "It would be dead without rounding too."
    }

    expect reasons.any(reason => listed.has([title, reason, cause]))
  }

  expect listed.map(entry => entry[0]) == dead and doubted == in_doubt
}

const gets_stuck = "Scenes where a player gets stuck"
const may_get_stuck = "Scenes where a player may get stuck (undecided)"

test "a player whom neither ending lets in is shown his route" {
  expect report_on(example("ferry.story"))
    == Report { text: example("ferry.report"), outcome: :has_problems }
}

test "behind the limit, a stuck player gets a route even if all who were found are stuck" {
  file = """
    trait x 0..9 starts 0
    scene a; choice Low -> b: x +1; choice High -> b: x +2
    scene b; choice On -> c if x > 5
    ending c
    """
  expect report_on(file).section(gets_stuck) == ["b (line 5)", "Every player is stuck here."]
  expect report_on(file, limit: 1).section(gets_stuck)
    == ["b (line 5)", "start in a: x 0", "\"Low\" (line 3) -> b: x 1"]
}

test "finds the same stuck players as trying every way to play" (plan: Plan, limit: SmallLimit?) {
  found = report_on(plan.file(), limit)
  (listed, doubted) = (found.entries(gets_stuck), found.section(may_get_stuck))
  players = plan.players()
  first_crowded = plan.first_crowded(limit)
  var titles = List<Text>(), in_doubt = List<Text>()
  for scene in model.file_order {
    title = title_of(plan, scene)
    present = players.filter(player => player.scene == scene)
    stuck_count = present.count(player => plan.is_stuck(player))
    is_undecided = found.section("Undecided scenes").has(title)
    if listed.first_where(entry => entry[0] == title) is some(entry) {
      titles.push(title)
      expect stuck_count > 0
      if scene < first_crowded and stuck_count == present.size {
        expect entry[1..] == ["Every player is stuck here."]
      } else {
        player = replayed(plan, entry[1..])
        expect player.scene == scene and plan.is_stuck(player)
      }
    } else if scene >= first_crowded and not is_undecided and not plan.is_plainly_safe(scene) {
      in_doubt.push(title)
    } else {
      expect stuck_count == 0 or is_undecided
    }
  }

  expect listed.map(entry => entry[0]) == titles and doubted == in_doubt
}

test "the counts and the outcome agree with what's listed" (plan: Plan, limit: SmallLimit?) {
  found = report_on(plan.file(), limit)
  dead = found.section("Dead scenes").size / 3
  undecided = found.section("Undecided scenes")
  reached = model.scene_count - dead - undecided.size
  expect found.text.starts_with(
    "6 scenes: {reached} reachable, {dead} unreachable, {undecided.size} undecided.\n"
  )

  first_crowded = plan.first_crowded(limit)
  expect found.text.contains("state limit") == (first_crowded < model.scene_count)
  if first_crowded == model.scene_count {
    states = model.file_order.sum(scene => plan.states_in(scene).size)
    expect found.text.contains("\nFound {states} state")
  }

  titles = model.file_order.map(scene => title_of(plan, scene))
  expect undecided == titles.filter(title => undecided.has(title))
  for scene in 0..model.scene_count {
    if scene <= first_crowded {
      expect not undecided.has(title_of(plan, scene))
    } else if plan.states_in(scene).is_empty() {
      expect undecided.has(title_of(plan, scene))
    }
  }

  expect found.outcome
    == if dead > 0
        or found.text.contains("Dead choices")
        or found.text.contains(gets_stuck)
        or found.text.contains("no effect for every player\n") {
          :has_problems
        } else if not undecided.is_empty()
            or found.text.contains("Undecided choices")
            or found.text.contains("(undecided)") {
              :undecided
            } else {
              :clean
            }
}

test "--ignore is suggested just at the limit, for the traits that nothing tests" (
  plan: Plan,
  limit: SmallLimit,
) {
  needs = plan.gates.map(gate => gate.need) + plan.locks.map(lock => lock.need)
  untested = ["x", "y"].filter(name => needs.all(need => need.is_on_x != (name == "x")))
  text = report_on(plan.file(), limit).text
  if plan.first_crowded(limit) == model.scene_count or untested.is_empty() {
    expect not text.contains("--ignore")
  } else {
    advice = "Or leave out a trait that nothing tests, with --ignore: {untested.join(", ")}."
    expect text.contains("Raise the limit with --max-states.\n{advice}\n")
  }
}

test "the summary names the first crowded scene in the file, and counts the others" {
  lines = """
    trait x 0..100 starts 0
    scene a; choice 1 -> b: x +10%; choice 2 -> b: x +20%
    ending c
    scene b; choice 1 -> c: x +10%; choice 2 -> c: x +20%
    """
  found = report_on(lines, limit: 1)
  expect found.text.contains("The state limit of 1 was hit in c (line 5) and 1 other scene.\n")
  expect found.section("Routes to endings").first() == "c (line 5)"
}
