// Why the causes of sample.stet are true. `gather` only claims how a scene's spans come from
// those of the scenes before it, and these lemmas carry that over to the players themselves.
part of sample

// Whether the exact values of the player who made these choices are within the spans.
spec fn stands_for(story: Story, values: Spans, choices: [Choice]) -> Bool {
  every at in 0..max_stats { is_within(value_after(story, choices, at), values[at]) }
}

spec fn is_someone(story: Story, at: Int, player: Spans) -> Bool {
  any play: Playthrough {
    leads_to(story, play.choices, at) and stands_for(story, player, play.choices)
  }
}

spec fn includes(story: Story, crowd: Crowd, choices: [Choice]) -> Bool {
  (any player in crowd.sample { stands_for(story, player, choices) })
    or (crowd.others is some(bounds) and stands_for(story, bounds, choices))
}

// Whether the sample only has players who get to the scene, and the crowd leaves none of them out.
spec fn is_true_crowd(story: Story, at: Int, crowd: Crowd) -> Bool {
  opaque
  (every player in crowd.sample { is_someone(story, at, player) }) and every play: Playthrough {
    if leads_to(story, play.choices, at) { includes(story, crowd, play.choices) }
  }
}

spec fn has_true_sources(story: Story, earlier: [Crowd]) -> Bool {
  story.scenes.get(earlier.size) is some(scene) and every choice in scene.entrances {
    earlier.get(choice.from) is some(source) and is_true_crowd(story, choice.from, source)
  }
}

proof fn fit_is_true(story: Story, conditions: [Condition], values: Spans, choices: [Choice]) {
  require stands_for(story, values, choices)
  claim if fit(conditions, values) == :meets_it { meets_all(story, conditions, choices) }
  claim if fit(conditions, values) == :fails_it { not meets_all(story, conditions, choices) }
}

proof fn someone_goes_on(story: Story, at: Size, choice: Choice, before: Spans) {
  require at < story.scenes.size, story.scenes[at].entrances.has(choice)
  require is_someone(story, choice.from, before)
  require fit(choice.conditions, before) == :meets_it
  require fit(story.scenes[at].conditions, after(story, choice, before)) == :meets_it
  claim is_someone(story, at, after(story, choice, before))

  spec player = after(story, choice, before)
  prove every play: Playthrough {
    if leads_to(story, play.choices, choice.from) and stands_for(story, before, play.choices) {
      is_someone(story, at, player)
    }
  } by {
    spec choices = play.choices + [choice]
    fit_is_true(story, choice.conditions, before, play.choices)
    fit_is_true(story, story.scenes[at].conditions, player, choices)
  }
}

proof fn nobody_is_invented(story: Story, earlier: [Crowd], player: Spans) {
  require has_true_sources(story, earlier), has_arrived(story, earlier, player)
  claim is_someone(story, earlier.size, player)

  prove every choice in story.scenes[earlier.size].entrances {
    every before in earlier[choice.from].sample {
      if fit(choice.conditions, before) == :meets_it and player == after(story, choice, before) {
        is_someone(story, earlier.size, player)
      }
    }
  } by {
    someone_goes_on(story, earlier.size, choice, before)
  }
}

proof fn stays_included(
  story: Story,
  scene: Scene,
  crowd: Crowd,
  values: Spans,
  choices: [Choice],
) {
  require stands_for(story, values, choices), meets_all(story, scene.conditions, choices)
  require is_accounted_for(scene, crowd, values)
  claim includes(story, crowd, choices)
}

proof fn nobody_is_lost(story: Story, earlier: [Crowd], crowd: Crowd, choices: [Choice]) {
  require has_true_sources(story, earlier), has_all_arrivals(story, earlier, crowd)
  require leads_to(story, choices, earlier.size)
  claim includes(story, crowd, choices)

  spec scene = story.scenes[earlier.size]
  if choices.last() is some(choice) {
    spec play = Playthrough { choices: choices[..choices.size - 1] }
    prove every before: Spans {
      if stands_for(story, before, play.choices)
          and has_arrival(story, scene, choice, before, crowd) {
        includes(story, crowd, choices)
      }
    } by {
      stays_included(story, scene, crowd, after(story, choice, before), choices)
    }
  }
}

proof fn crowd_is_true(story: Story, earlier: [Crowd], crowd: Crowd) {
  require has_true_sources(story, earlier), has_all_arrivals(story, earlier, crowd)
  require every player in crowd.sample { has_arrived(story, earlier, player) }
  claim is_true_crowd(story, earlier.size, crowd)

  prove every player in crowd.sample { is_someone(story, earlier.size, player) } by {
    nobody_is_invented(story, earlier, player)
  }

  prove every play: Playthrough {
    if leads_to(story, play.choices, earlier.size) { includes(story, crowd, play.choices) }
  } by {
    nobody_is_lost(story, earlier, crowd, play.choices)
  }
}

proof fn choice_cause_is_true(story: Story, id: ChoiceId, source: Crowd) {
  require story.has_choice(id)

  spec target = story.scenes[id.target]
  spec choice = story.choice(id)
  spec goal = Goal.choice(id)

  require is_true_crowd(story, choice.from, source)

  claim is_true_cause(story, goal, source.cause_for(story, target, choice))

  prove every before in source.sample {
    every play: Playthrough {
      if leads_to(story, play.choices, choice.from)
          and stands_for(story, before, play.choices)
          and choice_fit(story, target, choice, before) == :meets_it {
        is_reachable_unrounded(story, goal)
      }
    }
  } by {
    spec choices = play.choices + [choice]
    prove choices[..choices.size - 1] == play.choices
    choice_fit_is_true(story, id.target, choice, before, choices)
    goal_is_shown_by(story, goal, Playthrough { choices })
  }

  prove every play: Playthrough {
    if leads_to(story, play.choices, id.target) and ends_as_asked(story, play.choices, goal) {
      source.cause_for(story, target, choice) != :not_rounding
    }
  } by {
    spec earlier = Playthrough { choices: play.choices[..play.choices.size - 1] }
    prove includes(story, source, earlier.choices)
    prove every before: Spans {
      if stands_for(story, before, earlier.choices) {
        choice_fit(story, target, choice, before) != :fails_it
      }
    } by {
      choice_fit_is_true(story, id.target, choice, before, play.choices)
    }
  }
}

// The spans stand for the player before the last of these choices.
proof fn choice_fit_is_true(
  story: Story,
  at: Size,
  choice: Choice,
  before: Spans,
  choices: [Choice],
) {
  require at < story.scenes.size, choices.last() is some(last) and last == choice

  spec earlier = choices[..choices.size - 1]
  spec target = story.scenes[at]
  spec can_take =
    meets_all(story, choice.conditions, earlier) and meets_all(story, target.conditions, choices)

  require stands_for(story, before, earlier)

  claim if choice_fit(story, target, choice, before) == :meets_it { can_take }
  claim if choice_fit(story, target, choice, before) == :fails_it { not can_take }

  // The `if` is tested before the changes, and the requirements after them.
  fit_is_true(story, choice.conditions, before, earlier)
  fit_is_true(story, target.conditions, after(story, choice, before), choices)
}

proof fn goal_is_shown_by(story: Story, goal: Goal, play: Playthrough) {
  require leads_to(story, play.choices, goal.destination()),
    ends_as_asked(story, play.choices, goal)
  claim is_reachable_unrounded(story, goal)
}
