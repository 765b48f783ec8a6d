// Tells causes by playing a story without rounding, with a sample of its players.
//
// Unrounded values seldom coincide, so there are far too many to keep. Each scene keeps a sample of
// its players, which can show that a later scene is reachable, and bounds on all the others, which
// can show that it isn't.
import ./exact {
  Cause, Playthrough, ends_as_asked, is_reachable_unrounded, is_true_cause, leads_to, meets_all,
  value_after,
}
import ./spans { Fit, Span, encloses, is_within }
import ../stats { max_stats }
import ../story { Choice, ChoiceId, Condition, Goal, Scene, Story }

part sample_proofs

// The scenes whose samples are held at once share this many players, of 128 bytes each.
const total_sample_size = 500_000

type Spans = [Span; max_stats]

// Who gets into one scene.
type Crowd {
  sample: List<Spans> = [],  // Each of these certainly does.
  others: Spans? = none,     // Anyone else who does is within these bounds.
}

// The cause to give for a scene if it's dead, and for each choice that leads to it.
pub data Causes { scene: Cause, entrances: List<Cause> }

pub spec fn are_true_causes(story: Story, at: Size, found: Causes) -> Bool {
  story.scenes.get(at) is some(scene)
    and found.entrances.size == scene.entrances.size
    and is_true_cause(story, :scene(at), found.scene)
    and every entrance, cause in found.entrances {
      is_true_cause(story, :choice(ChoiceId { target: at, entrance }), cause)
    }
}

// Returns the causes for every scene, in one pass through the story.
pub fn causes(story: Story, max_sample_size: Size = 256) -> List<Causes> {
  claim result.size == story.scenes.size
  claim every at, found in result { are_true_causes(story, at, found) }

  var last_use = List.filled_by(story.scenes.size, at => at)
  for at, scene in story.scenes {
    invariant every done in 0..at {
      every choice in story.scenes[done].entrances { last_use[choice.from] >= done }
    }

    for choice in scene.entrances { last_use[choice.from] = at }
  }

  sample_size = min(max_sample_size, share_of_players(last_use))
  var crowds = List<Crowd>(), found = List<Causes>()
  for at, scene in story.scenes {
    invariant crowds.size == at and found.size == at
    invariant every done, kept in crowds {
      if last_use[done] >= at { is_true_crowd(story, done, kept) }
    }

    crowd = gather(story, crowds, sample_size)
    proof crowd_is_true(story, crowds, crowd)
    entrances = scene.entrances.map(choice => crowds[choice.from].cause_for(story, scene, choice))
    prove every entrance, choice in scene.entrances {
      is_true_cause(story, :choice(ChoiceId { target: at, entrance }), entrances[entrance])
    } by {
      choice_cause_is_true(story, ChoiceId { target: at, entrance }, crowds[choice.from])
    }

    found.push(Causes { scene: crowd.cause(), entrances })

    // A crowd is dropped once no later scene needs it, or a long story would hold them all.
    crowds.push(if last_use[at] == at { Crowd {} } else { crowd })
    for choice in scene.entrances {
      if last_use[choice.from] == at { crowds[choice.from] = Crowd {} }
    }
  }

  found
}

// How many players each scene can keep, if it's held until the scene at its `last_use`. There's
// always room for the lowest and the highest of each trait.
fn share_of_players(last_use: [Int]) -> Size {
  var dropped = List.filled(last_use.size, 0), held = 0, most_held = 1
  for at, last in last_use {
    held += 1
    most_held = max(most_held, held)
    dropped[last] += 1
    held -= dropped[at]
  }

  max(total_sample_size / most_held, 2 * max_stats)
}

// Whether the crowd has these spans, in its sample or within the bounds on the others.
spec fn covers(crowd: Crowd, values: Spans) -> Bool {
  crowd.sample.has(values) or is_among_others(crowd, values)
}

spec fn is_among_others(crowd: Crowd, values: Spans) -> Bool {
  crowd.others is some(bounds) and every at in 0..max_stats { encloses(bounds[at], values[at]) }
}

spec fn is_accounted_for(scene: Scene, crowd: Crowd, values: Spans) -> Bool {
  fit(scene.conditions, values) == :fails_it or covers(crowd, values)
}

// Whether the scene that comes after `earlier` lets this player in, from the start or a sample.
spec fn has_arrived(story: Story, earlier: [Crowd], player: Spans) -> Bool {
  scene = story.scenes.get(earlier.size) else return false
  if fit(scene.conditions, player) != :meets_it { return false }
  if earlier.size == story.start and player == at_start(story) { return true }
  any choice in scene.entrances {
    earlier.get(choice.from) is some(source) and any before in source.sample {
      fit(choice.conditions, before) == :meets_it and player == after(story, choice, before)
    }
  }
}

spec fn has_arrival(
  story: Story,
  scene: Scene,
  choice: Choice,
  before: Spans,
  crowd: Crowd,
) -> Bool {
  fit(choice.conditions, before) == :fails_it
    or is_accounted_for(scene, crowd, after(story, choice, before))
}

// Whether `crowd` has all that a choice makes of `source`, apart from those who can't take it.
spec fn has_arrivals(
  story: Story,
  scene: Scene,
  choice: Choice,
  source: Crowd,
  crowd: Crowd,
) -> Bool {
  (every before in source.sample { has_arrival(story, scene, choice, before, crowd) })
    and if source.others is some(before) { has_arrival(story, scene, choice, before, crowd) }
}

spec fn has_all_arrivals(story: Story, earlier: [Crowd], crowd: Crowd) -> Bool {
  scene = story.scenes.get(earlier.size) else return false
  (earlier.size != story.start or is_accounted_for(scene, crowd, at_start(story)))
    and every choice in scene.entrances {
      earlier.get(choice.from) is some(source) and has_arrivals(story, scene, choice, source, crowd)
    }
}

// Works out who gets into the next scene, from who gets into the scenes before it.
fn gather(story: Story, earlier: [Crowd], sample_size: Size) -> Crowd {
  claim every player in result.sample { has_arrived(story, earlier, player) }
  claim has_all_arrivals(story, earlier, result)

  scene = story.scenes[earlier.size]
  var crowd = Crowd {}
  if earlier.size == story.start { crowd.let_in(scene, at_start(story)) }

  for entrance, choice in scene.entrances {
    // This starts again for each entrance, or it would hold all those who were thinned out.
    var seen = Set.of(crowd.sample)
    source = earlier[choice.from]
    for at, before in source.sample {
      invariant every player in crowd.sample { has_arrived(story, earlier, player) }
      invariant every player in seen { is_accounted_for(scene, crowd, player) }
      invariant earlier.size != story.start or is_accounted_for(scene, crowd, at_start(story))
      invariant every done in scene.entrances[..entrance] {
        has_arrivals(story, scene, done, earlier[done.from], crowd)
      }

      invariant every done in source.sample[..at] { has_arrival(story, scene, choice, done, crowd) }

      match fit(choice.conditions, before) {
        :meets_it => {
          player = after(story, choice, before)
          if seen.add(player) { crowd.let_in(scene, player) }
        }
        :unclear => crowd.allow_for(scene, after(story, choice, before))
        :fails_it => {}
      }
    }

    if source.others is some(before) and fit(choice.conditions, before) != :fails_it {
      crowd.allow_for(scene, after(story, choice, before))
    }

    if crowd.sample.size > sample_size { crowd.thin_out(story.stats.size, sample_size) }
  }

  crowd
}

fn at_start(story: Story) -> Spans {
  claim never panics
  claim stands_for(story, result, [])

  var values: Spans = [Span.exactly(0); max_stats]
  for at, stat in story.stats { values[at] = Span.exactly(stat.start) }
  values
}

fn after(story: Story, choice: Choice, before: Spans) -> Spans {
  claim never panics
  claim every at in 0..max_stats {
    result[at]
      == if story.stats.get(at) is some(stat) {
        before[at].after(stat, choice.changes[at])
      } else {
        before[at]
      }
  }

  var values = before
  for at, stat in story.stats { values[at] = before[at].after(stat, choice.changes[at]) }
  values
}

fn fit(conditions: [Condition], values: Spans) -> Fit {
  claim never panics
  claim (result == :meets_it)
    == every condition in conditions { values[condition.stat].fit(condition) == :meets_it }
  claim (result == :fails_it)
    == any condition in conditions { values[condition.stat].fit(condition) == :fails_it }

  var overall: Fit = :meets_it
  for condition in conditions {
    match values[condition.stat].fit(condition) {
      :fails_it => return :fails_it
      :unclear => overall = :unclear
      :meets_it => {}
    }
  }

  overall
}

fn Crowd.let_in(edit self, scene: Scene, player: Spans) {
  claim is_accounted_for(scene, self, player)
  claim every values: Spans {
    if covers(old self, values) { covers(self, values) }
  }

  claim @sample
    == if fit(scene.conditions, player) == :meets_it { old @sample + [player] } else { old @sample }

  match fit(scene.conditions, player) {
    :meets_it => @sample.push(player)
    :unclear => @add_others(player)
    :fails_it => {}
  }
}

// Makes room for players who may not have come here at all.
fn Crowd.allow_for(edit self, scene: Scene, bounds: Spans) {
  claim is_accounted_for(scene, self, bounds) and @sample == old @sample
  claim every values: Spans {
    if covers(old self, values) { covers(self, values) }
  }

  if fit(scene.conditions, bounds) != :fails_it { @add_others(bounds) }
}

fn Crowd.add_others(edit self, bounds: Spans) {
  claim is_among_others(self, bounds) and @sample == old @sample
  claim every values: Spans {
    if is_among_others(old self, values) { is_among_others(self, values) }
  }

  var merged = @others else bounds
  for at in 0..max_stats { merged[at] = merged[at].union(bounds[at]) }
  @others = merged
}

// Keeps the players with the lowest and highest values of each trait, since a requirement that's
// hard to meet is usually near one end.
fn Crowd.thin_out(edit self, stat_count: Size, sample_size: Size) {
  claim every values: Spans {
    if covers(old self, values) { covers(self, values) }
  }

  claim every player in @sample { (old @sample).has(player) }

  players = replace(edit @sample, [])
  var is_kept = List.filled(players.size, false), ranking = List.filled_by(players.size, at => at)
  for stat in 0..stat_count {
    ranking.sort_by_int(at => players[at][stat].low)
    for rank in 0..sample_size / (2 * stat_count) {
      is_kept[ranking[rank]] = true
      is_kept[ranking[players.size - 1 - rank]] = true
    }
  }

  for at, player in players {
    // A player who isn't kept isn't forgotten.
    if is_kept[at] { @sample.push(player) } else { @add_others(player) }
  }
}

// The cause for the crowd's own scene.
fn Crowd.cause(self) -> Cause {
  if not @sample.is_empty() { return :rounding }
  if @others is none { :not_rounding } else { :undecided }
}

// The cause for a choice, which is offered to the crowd and leads to `target`.
fn Crowd.cause_for(self, story: Story, target: Scene, choice: Choice) -> Cause {
  claim never panics
  claim (result == :rounding)
    == any before in @sample { choice_fit(story, target, choice, before) == :meets_it }
  claim (result == :not_rounding)
    == ((every before in @sample { choice_fit(story, target, choice, before) == :fails_it })
      and if @others is some(before) { choice_fit(story, target, choice, before) == :fails_it })

  var cause: Cause = :not_rounding
  for before in @sample {
    match choice_fit(story, target, choice, before) {
      :meets_it => return :rounding
      :unclear => cause = :undecided
      :fails_it => {}
    }
  }

  if @others is some(before) and choice_fit(story, target, choice, before) != :fails_it {
    return :undecided
  }

  cause
}

// Whether a player meets a choice's `if`, and then its target's requirements.
fn choice_fit(story: Story, target: Scene, choice: Choice, before: Spans) -> Fit {
  claim never panics

  match (fit(choice.conditions, before), fit(target.conditions, after(story, choice, before))) {
    (:fails_it, _) | (_, :fails_it) => :fails_it
    (:meets_it, :meets_it) => :meets_it
    else => :unclear
  }
}
