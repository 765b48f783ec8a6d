// Shows that what's left of a story is played just as the whole story is.
part of ignoring

spec fn is_tested(story: Story, stat: Int) -> Bool {
  any scene in story.scenes {
    (any condition in scene.conditions { condition.stat == stat })
      or any choice in scene.entrances {
        any condition in choice.conditions { condition.stat == stat }
      }
  }
}

spec fn are_same_conditions(whole: [Condition], left: [Condition], kept: [StatIndex]) -> Bool {
  left.size == whole.size and every at, condition in left {
    kept.get(condition.stat) == whole[at].stat
      and condition.comparison == whole[at].comparison
      and condition.bound == whole[at].bound
  }
}

spec fn is_same_choice(whole: Choice, left: Choice, kept: [StatIndex]) -> Bool {
  left.label == whole.label
    and left.line == whole.line
    and left.from == whole.from
    and are_same_conditions(whole.conditions, left.conditions, kept)
    and every at, stat in kept { at < max_stats and left.changes[at] == whole.changes[stat] }
}

spec fn is_same_scene(whole: Scene, left: Scene, kept: [StatIndex]) -> Bool {
  left.name == whole.name
    and left.line == whole.line
    and left.is_ending == whole.is_ending
    and are_same_conditions(whole.conditions, left.conditions, kept)
    and left.entrances.size == whole.entrances.size
    and every at, choice in left.entrances { is_same_choice(whole.entrances[at], choice, kept) }
}

// Whether `left` has only the kept traits, and all else that the whole story has.
spec fn is_abridgment(whole: Story, left: Story, kept: [StatIndex]) -> Bool {
  left.stats.size == kept.size
    and (every at, stat in kept {
      stat < whole.stats.size and left.stats[at] == whole.stats[stat]
    })
    and left.rounding == whole.rounding
    and left.start == whole.start
    and left.scenes.size == whole.scenes.size
    and every at, scene in left.scenes { is_same_scene(whole.scenes[at], scene, kept) }
}

spec data Selection { kept: List<StatIndex> }

// Whether `left` is the values of the kept traits, and then zeros.
spec fn agree(whole: Values, left: Values, kept: [StatIndex]) -> Bool {
  every at in 0..max_stats {
    left[at] == if kept.get(at) is some(stat) { whole[stat] } else { 0 }
  }
}

// A player can take the same choices in both, so he's stuck in both or in neither.
pub proof fn same_choices_are_open(
  whole: Story,
  left: Story,
  kept: [StatIndex],
  id: ChoiceId,
  values: Values,
  shown: Values,
) {
  require is_abridgment(whole, left, kept), agree(values, shown, kept)
  require whole.has_choice(id)

  spec choice = whole.choice(id)
  spec abridged = left.choice(id)
  claim are_met(choice.conditions, values) == are_met(abridged.conditions, shown)
  claim agree(whole.after(choice, values), left.after(abridged, shown), kept)
  claim whole.can_take(whole.scenes[id.target], choice, values)
    == left.can_take(left.scenes[id.target], abridged, shown)
}

// The steps that a route's choices give in a story, whether or not it allows them.
spec fn followed(story: Story, route: [Step]) -> [Step] {
  claim result.size == route.size
  claim every at, step in result {
    step.scene == route[at].scene and step.entrance == route[at].entrance
  }

  last = route.last() else return []
  before = followed(story, route[..route.size - 1])
  values = if before.last() is some(previous)
      and story.scenes.get(last.scene) is some(scene)
      and last.entrance is some(entrance)
      and scene.entrances.get(entrance) is some(choice) {
    story.after(choice, previous.values)
  } else {
    story.start_values()
  }

  before + [Step { ..last, values }]
}

// A route through what's left can be played in the whole story, with the values that it shows.
pub proof fn no_route_is_invented(whole: Story, left: Story, kept: [StatIndex], route: [Step]) {
  require is_abridgment(whole, left, kept), replays(left, route)
  claim replays(whole, followed(whole, route))
  claim every at, step in followed(whole, route) { agree(step.values, route[at].values, kept) }

  spec end = route[route.size - 1]
  if route.size > 1 and end.entrance is some(entrance) {
    spec before = route[..route.size - 1]
    no_route_is_invented(whole, left, kept, before)
    same_choices_are_open(
      whole,
      left,
      kept,
      ChoiceId { target: end.scene, entrance },
      followed(whole, before)[before.size - 1].values,
      before[before.size - 1].values,
    )
  }
}

// Each way of playing the whole story can be played in what's left.
pub proof fn no_route_is_lost(whole: Story, left: Story, kept: [StatIndex], route: [Step]) {
  require is_abridgment(whole, left, kept), replays(whole, route)
  claim replays(left, followed(left, route))
  claim every at, step in followed(left, route) { agree(route[at].values, step.values, kept) }

  spec end = route[route.size - 1]
  if route.size > 1 and end.entrance is some(entrance) {
    spec before = route[..route.size - 1]
    no_route_is_lost(whole, left, kept, before)
    same_choices_are_open(
      whole,
      left,
      kept,
      ChoiceId { target: end.scene, entrance },
      before[before.size - 1].values,
      followed(left, before)[before.size - 1].values,
    )
  }
}
