// Plays a story without rounding, to tell whether rounding is what made a scene dead.
//
// Unrounded values seldom coincide, so there are far too many to keep. Each scene keeps a sample of
// its players, which can show that a later scene is reachable, and bounds on all the others, which
// can show that it isn't.
import ./search { Verdict }
import ./spans { Fit, Span }
import ./stats { max_stats }
import ./story { Choice, Scene, Story }

type Spans = [Span; max_stats]

// Who gets into one scene.
type Crowd {
  sample: List<Spans> = [],  // Each of these certainly does.
  others: Spans? = none,     // Anyone else who does is within these bounds.
}

// Returns what each scene's verdict would be without rounding.
pub fn verdicts(story: Story, sample_size: Size = 256) -> List<Verdict> {
  var last_use = List.filled_by(story.scenes.size, at => at)
  for at, scene in story.scenes {
    for choice in scene.entrances { last_use[choice.from] = at }
  }

  var crowds = List<Crowd>(), found = List<Verdict>()
  for at, scene in story.scenes {
    crowd = gather(story, crowds, sample_size)
    found.push(crowd.verdict())

    // A crowd is dropped once no later scene needs it, or a long story would hold them all.
    crowds.push(if last_use[at] == at { Crowd {} } else { crowd })
    for choice in scene.entrances {
      if last_use[choice.from] == at { crowds[choice.from] = Crowd {} }
    }
  }

  found
}

// Works out who gets into the next scene, from who gets into the scenes before it.
fn gather(story: Story, earlier: [Crowd], sample_size: Size) -> Crowd {
  scene = story.scenes[earlier.size]
  var crowd = Crowd {}, seen = Set<Spans>()
  if earlier.size == story.start { crowd.let_in(scene, at_start(story)) }

  for choice in scene.entrances {
    source = earlier[choice.from]
    for before in source.sample {
      player = after(story, choice, before)
      if seen.add(player) { crowd.let_in(scene, player) }
    }

    if source.others is some(before) {
      bounds = after(story, choice, before)
      if fit(scene, bounds) != :fails_it { crowd.add_others(bounds) }
    }

    if crowd.sample.size > sample_size { crowd.thin_out(story.stats.size, sample_size) }
  }

  crowd
}

fn at_start(story: Story) -> Spans {
  var values: Spans = [Span.exactly(0); max_stats]
  for at, stat in story.stats { values[at] = Span.exactly(stat.start) }
  values
}

fn after(story: Story, choice: Choice, before: Spans) -> Spans {
  var values = before
  for at, stat in story.stats { values[at] = before[at].changed(stat, choice.percents[at]) }
  values
}

fn fit(scene: Scene, values: Spans) -> Fit {
  var overall: Fit = :meets_it
  for condition in scene.conditions {
    match values[condition.stat].fit(condition) {
      :fails_it => return :fails_it
      :unclear => overall = :unclear
      :meets_it => {}
    }
  }

  overall
}

fn Crowd.let_in(edit self, scene: Scene, player: Spans) {
  match fit(scene, player) {
    :meets_it => @sample.push(player)
    :unclear => @add_others(player)
    :fails_it => {}
  }
}

fn Crowd.add_others(edit self, bounds: Spans) {
  var merged = @others else bounds
  for at in 0..max_stats { merged[at] = merged[at].union(bounds[at]) }
  @others = merged
}

// Keeps the players with the lowest and highest values of each trait, since a requirement that's
// hard to meet is usually near one end.
fn Crowd.thin_out(edit self, stat_count: Size, sample_size: Size) {
  players = replace(edit @sample, [])
  var is_kept = List.filled(players.size, false), ranking = List.filled_by(players.size, at => at)
  for stat in 0..stat_count {
    ranking.sort_by_int(at => players[at][stat].low)
    for rank in 0..sample_size / (2 * stat_count) {
      is_kept[ranking[rank]] = true
      is_kept[ranking[players.size - 1 - rank]] = true
    }
  }

  for at, player in players {
    if is_kept[at] { @sample.push(player) } else { @add_others(player) }
  }
}

fn Crowd.verdict(self) -> Verdict {
  if not @sample.is_empty() { return :reachable }
  if @others is none { :unreachable } else { :undecided }
}
