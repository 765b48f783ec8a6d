// Long random stories that trade two traits, and a slow player that plays them without rounding.
// It's written from README.md, and uses none of the program's code.
import random { Rng }

// A trait that scenes ask to be high, by floors, or else to be low, by ceilings. Money is only
// changed by points and set values.
data Virtue { name: Text, min: Int, max: Int, start: Int, has_floors: Bool, is_money: Bool }

data Need { virtue: Int, is_strict: Bool, bound: Int }
type Effect = percent(Int) | points(Int) | set(Int)

data Turn { from: Int, effects: [Effect; 2], needs: List<Need> = [] }
data Stage { needs: List<Need>, turns: List<Turn> }  // The turns are those that lead here.

// Scenes s0, s1 and so on, of which the last few are endings. A third trait, mood, is only required
// in a side ending.
pub type Saga { virtues: List<Virtue>, stages: List<Stage> }

type Player = [F64; 2]

const ending_count = 8

// Each ending asks for about as much as one of the best players has.
pub fn Saga.draw(seed: u64, max_scenes: Int, ranges: [(Int, Int)], money: [Str] = []) -> Saga {
  var rng = random.new(seed)
  virtues = ["trust", "honour"].map(name => {
    (min, max) = ranges[rng.below(ranges.size)]
    (start, has_floors) = (rng.between(min, max), rng.chance(0.5))
    Virtue { name, min, max, start, has_floors, is_money: money.has(name) }
  })

  var saga = Saga { virtues, stages: [Stage { needs: [], turns: [] }] }
  last = rng.between(8, max_scenes) - 1

  // Without them there's no `if` or set value, and only money has points.
  has_shops = rng.chance(0.5)
  for at in 1..=last { saga.add_scene(edit rng, at, has_shops) }

  best = saga.best_players([0.0, 0.0])[last]
  for _ in 0..ending_count {
    player = rng.choice(best) else [0.0, 0.0]
    needs = [0, 1].map(virtue => saga.need_near(edit rng, virtue, player[virtue]))
    in_if = if has_shops { rng.below(3) } else { 0 }
    turn = Turn { from: last, effects: [:percent(0); 2], needs: needs[..in_if] }
    saga.stages.push(Stage { needs: needs[in_if..], turns: [turn] })
  }

  saga
}

fn Saga.add_scene(edit self, edit rng: Rng, at: Int, has_shops: Bool) {
  (x, y) = (@virtues[0].sign(), @virtues[1].sign())
  var turns: List<Turn> = [
    Turn {
      from: at - 1,
      effects: [:percent(x * rng.between(1, 30)), :percent(-y * rng.between(1, 30))],
    },
    Turn {
      from: at - 1,
      effects: [:percent(-x * rng.between(1, 30)), :percent(y * rng.between(1, 30))],
    },
    Turn {
      from: max(at - rng.between(1, 2), 0),
      effects: [:percent(rng.between(-10, 10)), :percent(0)],
    },
  ]

  for edit turn in turns {
    for n, virtue in @virtues {
      if has_shops and rng.chance(0.1) {
        turn.needs.push(@need_near(edit rng, n, F64(virtue.start)))
      }

      if has_shops and rng.chance(0.25) {
        turn.effects[n] = virtue.price(edit rng, turn.effects[n])
      }

      if virtue.is_money and turn.effects[n] is :percent(percent) {
        turn.effects[n] = virtue.points_for(percent)
      }
    }
  }

  var needs = List<Need>()
  if rng.chance(0.15) {
    virtue = rng.below(2)
    needs.push(@need_near(edit rng, virtue, F64(@virtues[virtue].start)))
  }

  @stages.push(Stage { needs, turns })
}

fn Saga.need_near(self, edit rng: Rng, virtue: Int, value: F64) -> Need {
  spread = if @virtues[virtue].is_money { 3.0 } else { 6.0 * @virtues[virtue].thousandth() }
  offset = (rng.float() - 0.5) * spread
  bound = (value + offset).round().to_int_clamped(-32_768, 32_767)
  Need { virtue, is_strict: rng.chance(0.5), bound }
}

fn Virtue.sign(self) -> Int {
  if @has_floors { 1 } else { -1 }
}

fn Virtue.thousandth(self) -> F64 { F64(@max - @min) / 1000.0 }

// Points that do about as much as a percentage.
fn Virtue.points_for(self, percent: Int) -> Effect {
  :points(percent.sign() * (percent.abs() * (@max - @min)).ceil_div(200))
}

// The same, or now and then a set value.
fn Virtue.price(self, edit rng: Rng, effect: Effect) -> Effect {
  if effect is :percent(percent) and rng.chance(0.9) { return @points_for(percent) }
  :set(rng.between(@min, @max))
}

fn Virtue.moved(self, value: F64, effect: Effect) -> F64 {
  match effect {
    :percent(percent) if percent > 0 => value + F64(percent) / 100.0 * (F64(@max) - value)
    :percent(percent) => value + F64(percent) / 100.0 * (value - F64(@min))
    :points(points) => (value + F64(points)).clamp(F64(@min), F64(@max))
    :set(chosen) => F64(chosen)
  }
}

fn Virtue.change_text(self, effect: Effect) -> Text {
  match effect {
    :percent(0) | :points(0) => ""
    :percent(percent) => ", {@name} {if percent > 0 { "+" } else { "" }}{percent}%"
    :points(points) => ", {@name} {if points > 0 { "+" } else { "" }}{points}"
    :set(value) => ", {@name} = {value}"
  }
}

fn Saga.clause(self, keyword: Str, needs: [Need]) -> Text {
  var text = ""
  for n, need in needs {
    virtue = @virtues[need.virtue]
    symbol = "{if virtue.has_floors { ">" } else { "<" }}{if need.is_strict { "" } else { "=" }}"
    text.add(" {if n == 0 { keyword } else { "and" }} {virtue.name} {symbol} {need.bound}")
  }

  text
}

pub fn Saga.file(self) -> Text {
  var file = "rounding down\ntrait mood 0..1 starts 0\n"
  for virtue in @virtues {
    file.add("trait {virtue.name} {virtue.min}..{virtue.max} starts {virtue.start}\n")
  }

  for at, stage in @stages {
    file.add("{if at < @stages.size - ending_count { "scene" } else { "ending" }} s{at}")
    file.add(@clause("requires", stage.needs))
    if at == 1 { file.add("\nchoice Sulk -> aside") }
    for to, target in @stages {
      for n, turn in target.turns {
        if turn.from != at { continue }
        file.add(
          "\nchoice s{to}.{n} -> s{to}{@clause("if", turn.needs)}: mood {if n == 0 { "+" } else { "-" }}100%"
        )
        for virtue, effect in turn.effects { file.add(@virtues[virtue].change_text(effect)) }
      }
    }

    file.add("\n")
  }

  "{file}ending aside requires mood = 1 and trust != 3 and honour > 1 and honour < 90\n"
}

// How many points each trait's requirements are eased by.
type Ease = [F64; 2]

// Some thousandths of a trait's range, or nothing if no percentage changes it.
fn Saga.ease(self, thousandths: F64) -> Ease {
  turns = @stages.flat_map(stage => stage.turns)
  points = [0, 1].map(virtue => {
    is_rounded = turns.any(turn => turn.effects[virtue] is :percent(percent) and percent != 0)
    if is_rounded { thousandths * @virtues[virtue].thousandth() } else { 0.0 }
  })

  [points[0], points[1]]
}

// The players in each scene whom no other beats on both traits.
fn Saga.best_players(self, ease: Ease) -> List<List<Player>> {
  (x, y) = (F64(@virtues[0].sign()), F64(@virtues[1].sign()))
  var best: List<List<Player>> = [[[F64(@virtues[0].start), F64(@virtues[1].start)]]]
  for stage in @stages[1..] {
    arrivals = stage.turns.flat_map(turn => @arrivals(stage, turn, best[turn.from], ease))
    var kept = List<Player>()
    for player in arrivals.sorted_by(player => -x * player[0]) {
      if kept.last() is some(rival) and y * rival[1] >= y * player[1] { continue }
      kept.push(player)
    }

    best.push(kept)
  }

  best
}

// What a turn makes of those of the players who can take it.
fn Saga.arrivals(self, stage: Stage, turn: Turn, players: [Player], ease: Ease) -> List<Player> {
  players.filter_map(before => {
    if not turn.needs.all(need => @meets(before, need, ease)) { return none }
    player: Player = [
      @virtues[0].moved(before[0], turn.effects[0]),
      @virtues[1].moved(before[1], turn.effects[1]),
    ]
    if stage.needs.all(need => @meets(player, need, ease)) { player } else { none }
  })
}

fn Saga.meets(self, player: Player, need: Need, ease: Ease) -> Bool {
  virtue = @virtues[need.virtue]
  lead = F64(virtue.sign()) * (player[need.virtue] - F64(need.bound)) + ease[need.virtue]
  if need.is_strict { lead > 0.0 } else { lead >= 0.0 }
}

pub type Answer = blamed | cleared | undecided

// Whether anyone gets to each scene, by its name, and takes each choice, by its label.
fn Saga.reached(self, ease: Ease) -> Map<Text, Bool> {
  best = @best_players(ease)
  var reached = Map<Text, Bool>()
  for at, stage in @stages {
    reached["s{at}"] = not best[at].is_empty()
    for n, turn in stage.turns {
      reached["s{at}.{n}"] = not @arrivals(stage, turn, best[turn.from], ease).is_empty()
    }
  }

  reached
}

// The answers that each scene or choice may get if it's dead, by its name or its label.
pub fn Saga.fair_answers(self) -> Map<Text, List<Answer>> {
  noise = 0.000_001  // In thousandths of a range, this is far more than floats lose.
  [tightened, surely, maybe, eased] =
    [-1.0, -noise, noise, 1.0].map(thousandths => @reached(@ease(thousandths))) else panic("four")

  Map.of(eased.keys(), name => {
    fair = Answer.all.filter(answer => match answer {
      :blamed => maybe[name]
      :cleared => not surely[name]
      :undecided => eased[name] and not tightened[name]
    })

    (name, fair)
  })
}
