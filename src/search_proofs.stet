// Carries the claims of a Search, which are about one scene at a time, over to every way of
// playing.
part of search

// A scene that's complete has the state of every player who can get there.
pub proof fn no_state_is_missed(search: Search, route: [Step]) {
  require replays(search.story, route)
  claim route.last() is some(end)
    and search.reaches.get(end.scene) is some(reach)
    and if reach.is_complete { holds(reach.states, end.values) }

  if route.size > 1 { no_state_is_missed(search, route[..route.size - 1]) }
}

// No way of playing gets to a scene that's called unreachable.
pub proof fn unreachable_has_no_route(search: Search, route: [Step]) {
  require replays(search.story, route)
  claim search.verdict(route[route.size - 1].scene) != :unreachable

  no_state_is_missed(search, route)
}

// Whether the limit was hit in this scene, or in one from which some choices lead here.
pub spec fn is_behind_limit(search: Search, at: Size) -> Bool {
  decreases at

  reach = search.reaches.get(at) else return false
  reach.hit_limit or any choice in search.story.scenes[at].entrances {
    choice.from < at and is_behind_limit(search, choice.from)
  }
}

// A scene in which no player was found is undecided just when it's behind the limit.
pub proof fn other_branches_are_decided(search: Search, scene: Size) {
  require scene < search.reaches.size
  claim search.reaches[scene].is_complete == not is_behind_limit(search, scene)
  claim (search.verdict(scene) == :undecided)
    == (search.reaches[scene].states.is_empty() and is_behind_limit(search, scene))
  decreases scene

  prove every choice in search.story.scenes[scene].entrances {
    search.reaches[choice.from].is_complete == not is_behind_limit(search, choice.from)
  } by {
    other_branches_are_decided(search, choice.from)
  }
}

// Every state that's kept, and not only the one at the end of a printed route, is a real player's.
pub proof fn no_state_is_invented(search: Search, scene: Size, state: State) {
  require scene < search.reaches.size, search.reaches[scene].states.has(state)
  claim can_have(search.story, scene, state.values)
  decreases scene

  prove has_true_source(search.story, search.reaches[..scene], state)

  if state.source is some(source) {
    spec from = search.story.scenes[scene].entrances[source.entrance].from
    spec before = search.reaches[from].states[source.state]
    no_state_is_invented(search, from, before)
    one_step_on(search.story, step_of(from, before), step_of(scene, state))
  } else {
    is_shown_by(search.story, Route { steps: [step_of(scene, state)] }, scene, state.values)
  }
}

// A scene that's complete has every state that a search with any other limit finds there.
pub proof fn has_all_of(search: Search, other: Search, scene: Size) {
  require identical(search.story, other.story)
  require scene < search.reaches.size, search.reaches[scene].is_complete
  claim every state in other.reaches[scene].states {
    holds(search.reaches[scene].states, state.values)
  } by {
    no_state_is_invented(other, scene, state)
    prove every route: Route {
      if ends_in(search.story, route, scene, state.values) {
        holds(search.reaches[scene].states, state.values)
      }
    } by {
      no_state_is_missed(search, route.steps)
    }
  }
}

// The limit is only hit where a real player was left out, and so never in a scene that just fits.
pub proof fn a_player_was_left_out(search: Search, scene: Size) {
  require scene < search.reaches.size, search.reaches[scene].hit_limit

  spec story = search.story
  spec is_anyone_missing = any values: Values {
    can_have(story, scene, values) and not holds(search.reaches[scene].states, values)
  }

  claim is_anyone_missing

  prove every entrance, choice in story.scenes[scene].entrances {
    every before in search.reaches[choice.from].states {
      values = story.after(choice, before.values)
      if story.can_take(story.scenes[scene], choice, before.values) {
        can_have(story, scene, values)
      }
    }
  } by {
    spec step = Step { scene, entrance, values: story.after(choice, before.values) }
    no_state_is_invented(search, choice.from, before)
    one_step_on(story, step_of(choice.from, before), step)
  }
}
