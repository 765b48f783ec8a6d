// Tells whether any player can take a choice.
import ./search { Search, Verdict, has_all_of, no_state_is_invented, no_state_is_missed }
import ./story { Step, can_follow, can_have, replays }

// One of a scene's entrances is called reachable if a player who was found can take it.
pub fn verdict(search: Search, at: Size, entrance: Size) -> Verdict {
  require at < search.reaches.size, entrance < search.story.scenes[at].entrances.size

  spec scene = search.story.scenes[at]
  spec source = search.reaches[scene.entrances[entrance].from]
  spec is_taken = any state in source.states {
    search.story.can_take(scene, scene.entrances[entrance], state.values)
  }

  claim (result == :reachable) == is_taken
  claim (result == :undecided) == (not is_taken and not source.is_complete)

  // The search has tried every player already.
  if search.verdict(at) == :unreachable { return :unreachable }

  target = search.story.scenes[at]
  choice = target.entrances[entrance]
  reach = search.reaches[choice.from]
  if reach.states.any(state => search.story.can_take(target, choice, state.values)) {
    return :reachable
  }

  if reach.is_complete { :unreachable } else { :undecided }
}

// No way of playing takes a choice that's called dead.
pub proof fn dead_choice_has_no_route(search: Search, route: [Step], entrance: Size) {
  require replays(search.story, route), route.size > 1, route[route.size - 1].entrance == entrance
  claim verdict(search, route[route.size - 1].scene, entrance) != :unreachable

  no_state_is_missed(search, route[..route.size - 1])
}

// A choice that's neither dead nor undecided can be taken by a real player.
pub proof fn no_taker_is_invented(search: Search, at: Size, entrance: Size) {
  require at < search.reaches.size, entrance < search.story.scenes[at].entrances.size
  require verdict(search, at, entrance) == :reachable

  spec story = search.story
  spec choice = story.scenes[at].entrances[entrance]
  claim any before: Step {
    can_have(story, before.scene, before.values) and can_follow(story, before, Step {
      scene: at,
      entrance,
      values: story.after(choice, before.values),
    })
  }

  prove every state in search.reaches[choice.from].states {
    before = Step { scene: choice.from, entrance: none, values: state.values }
    can_have(story, before.scene, before.values)
      and if story.can_take(story.scenes[at], choice, state.values) {
        can_follow(story, before, Step {
          scene: at,
          entrance,
          values: story.after(choice, before.values),
        })
      }
  } by {
    no_state_is_invented(search, choice.from, state)
  }
}

// If one search finds that a choice is dead, then with any other limit it's dead or undecided.
pub proof fn no_dead_choice_is_hidden(full: Search, limited: Search, at: Size, entrance: Size) {
  require identical(full.story, limited.story)
  require at < full.reaches.size, entrance < full.story.scenes[at].entrances.size
  require verdict(full, at, entrance) == :unreachable
  claim verdict(limited, at, entrance) != :reachable

  has_all_of(full, limited, full.story.scenes[at].entrances[entrance].from)
}
