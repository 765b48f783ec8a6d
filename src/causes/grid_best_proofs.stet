// Why the best players are enough to tell which goals can be reached on the grid.
part of grid

spec fn has_best_sources(story: Story, x: Axis, y: Axis, earlier: [List<Player>]) -> Bool {
  story.scenes.get(earlier.size) is some(scene) and every choice in scene.entrances {
    earlier.get(choice.from) is some(source) and are_the_best(story, x, y, choice.from, source)
  }
}

spec fn matches_all_arrivals(
  story: Story,
  x: Axis,
  y: Axis,
  earlier: [List<Player>],
  players: [Player],
) -> Bool {
  story.scenes.get(earlier.size) is some(scene) and every player: Player {
    if arrives(story, x, y, earlier, player) and is_admitted(scene.conditions, x, y, player) {
      is_matched(players, player)
    }
  }
}

proof fn is_shown_by(story: Story, x: Axis, y: Axis, at: Int, play: Playthrough) {
  require leads_on_grid(story, x, y, play.choices, at)
  claim is_someone(story, x, y, at, player_after(x, y, play.choices))
}

proof fn someone_goes_on(story: Story, x: Axis, y: Axis, at: Size, choice: Choice, before: Player) {
  require at < story.scenes.size, story.scenes[at].entrances.has(choice)
  require is_someone(story, x, y, choice.from, before), is_admitted(choice.conditions, x, y, before)
  require is_admitted(story.scenes[at].conditions, x, y, after(x, y, choice, before))
  claim is_someone(story, x, y, at, after(x, y, choice, before))

  prove every play: Playthrough {
    if leads_on_grid(story, x, y, play.choices, choice.from)
        and before == player_after(x, y, play.choices) {
      is_someone(story, x, y, at, after(x, y, choice, before))
    }
  } by {
    spec choices = play.choices + [choice]
    prove player_after(x, y, choices) == after(x, y, choice, before)
  }
}

proof fn nobody_is_invented(
  story: Story,
  x: Axis,
  y: Axis,
  earlier: [List<Player>],
  player: Player,
) {
  require has_best_sources(story, x, y, earlier), arrives(story, x, y, earlier, player)
  require is_admitted(story.scenes[earlier.size].conditions, x, y, player)
  claim is_someone(story, x, y, earlier.size, player)

  if earlier.size == story.start and player.x == x.start() and player.y == y.start() {
    is_shown_by(story, x, y, earlier.size, Playthrough { choices: [] })
  }

  prove every choice in story.scenes[earlier.size].entrances {
    every before in earlier[choice.from] {
      if is_admitted(choice.conditions, x, y, before) and player == after(x, y, choice, before) {
        is_someone(story, x, y, earlier.size, player)
      }
    }
  } by {
    someone_goes_on(story, x, y, earlier.size, choice, before)
  }
}

proof fn nobody_is_lost(
  story: Story,
  x: Axis,
  y: Axis,
  earlier: [List<Player>],
  players: [Player],
  choices: [Choice],
) {
  require has_best_sources(story, x, y, earlier),
    matches_all_arrivals(story, x, y, earlier, players)
  require leads_on_grid(story, x, y, choices, earlier.size)
  claim is_matched(players, player_after(x, y, choices))

  if choices.last() is some(choice) {
    spec play = Playthrough { choices: choices[..choices.size - 1] }
    spec before = player_after(x, y, play.choices)
    prove every rival in earlier[choice.from] {
      if rival.x >= before.x and rival.y >= before.y {
        is_matched(players, player_after(x, y, choices))
      }
    } by {
      a_lead_is_kept(x, before.x, rival.x, x.shift(choice))
      a_lead_is_kept(y, before.y, rival.y, y.shift(choice))
      prove arrives(story, x, y, earlier, after(x, y, choice, rival))
    }
  }
}

proof fn best_are_found(
  story: Story,
  x: Axis,
  y: Axis,
  earlier: [List<Player>],
  players: [Player],
) {
  require has_best_sources(story, x, y, earlier),
    matches_all_arrivals(story, x, y, earlier, players)
  require every player in players {
    arrives(story, x, y, earlier, player)
      and is_admitted(story.scenes[earlier.size].conditions, x, y, player)
  }

  claim are_the_best(story, x, y, earlier.size, players)

  prove every player in players { is_someone(story, x, y, earlier.size, player) } by {
    nobody_is_invented(story, x, y, earlier, player)
  }

  prove every play: Playthrough {
    if leads_on_grid(story, x, y, play.choices, earlier.size) {
      is_matched(players, player_after(x, y, play.choices))
    }
  } by {
    nobody_is_lost(story, x, y, earlier, players, play.choices)
  }
}

proof fn best_show_choice(story: Story, x: Axis, y: Axis, id: ChoiceId, players: [Player]) {
  require story.has_choice(id)

  spec target = story.scenes[id.target]
  spec choice = story.choice(id)
  spec goal = Goal.choice(id)

  require are_the_best(story, x, y, choice.from, players)

  claim (any before in players { can_take(x, y, target, choice, before) })
    == is_reachable_on_grid(story, x, y, goal)

  prove every before in players {
    every play: Playthrough {
      if leads_on_grid(story, x, y, play.choices, choice.from)
          and before == player_after(x, y, play.choices)
          and can_take(x, y, target, choice, before) {
        is_reachable_on_grid(story, x, y, goal)
      }
    }
  } by {
    spec choices = play.choices + [choice]
    prove choices[..choices.size - 1] == play.choices
    prove player_after(x, y, choices) == after(x, y, choice, before)
    goal_is_shown_by(story, x, y, goal, Playthrough { choices })
  }
}

proof fn goal_is_shown_by(story: Story, x: Axis, y: Axis, goal: Goal, play: Playthrough) {
  require leads_on_grid(story, x, y, play.choices, goal.destination()),
    ends_as_asked(story, play.choices, goal)
  claim is_reachable_on_grid(story, x, y, goal)
}
