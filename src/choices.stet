// Tells whether any player can take a choice.
import ./search { Search, Verdict, has_all_of, no_state_is_invented, no_state_is_missed }
import ./story { ChoiceId, Step, can_follow, can_have, ends_by_taking }

part choices_proofs

// A choice is called reachable if a player who was found can take it.
pub fn verdict(search: Search, id: ChoiceId) -> Verdict {
  require search.story.has_choice(id)

  spec source = search.reaches[search.story.choice(id).from]
  spec is_taken = any state in source.states {
    search.story.can_take(search.story.scenes[id.target], search.story.choice(id), state.values)
  }

  claim (result == :reachable) == is_taken
  claim (result == :undecided) == (not is_taken and not source.is_complete)

  // The search has tried every player already.
  if search.verdict(id.target) == :unreachable { return :unreachable }

  target = search.story.scenes[id.target]
  choice = search.story.choice(id)
  reach = search.reaches[choice.from]
  if reach.states.any(state => search.story.can_take(target, choice, state.values)) {
    return :reachable
  }

  if reach.is_complete { :unreachable } else { :undecided }
}
