// What a choice's verdict means for every way of playing, and for every state limit.
part of choices

// No way of playing takes a choice that's called dead.
pub proof fn dead_choice_has_no_route(search: Search, route: [Step], id: ChoiceId) {
  require ends_by_taking(search.story, route, id)
  claim verdict(search, id) != :unreachable

  no_state_is_missed(search, route[..route.size - 1])
}

// A choice that's neither dead nor undecided can be taken by a real player.
pub proof fn no_taker_is_invented(search: Search, id: ChoiceId) {
  require search.story.has_choice(id), verdict(search, id) == :reachable

  spec story = search.story
  spec choice = story.choice(id)
  claim any before: Step {
    can_have(story, before.scene, before.values) and can_follow(story, before, Step {
      scene: id.target,
      entrance: id.entrance,
      values: story.after(choice, before.values),
    })
  }

  prove every state in search.reaches[choice.from].states {
    before = Step { scene: choice.from, entrance: none, values: state.values }
    can_have(story, before.scene, before.values)
      and if story.can_take(story.scenes[id.target], choice, state.values) {
        can_follow(story, before, Step {
          scene: id.target,
          entrance: id.entrance,
          values: story.after(choice, before.values),
        })
      }
  } by {
    no_state_is_invented(search, choice.from, state)
  }
}

// If one search finds that a choice is dead, then with any other limit it's dead or undecided.
pub proof fn no_dead_choice_is_hidden(full: Search, limited: Search, id: ChoiceId) {
  require identical(full.story, limited.story)
  require full.story.has_choice(id), verdict(full, id) == :unreachable
  claim verdict(limited, id) != :reachable

  has_all_of(full, limited, full.story.choice(id).from)
}
