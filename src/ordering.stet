// Sorts a story's scenes so that every choice leads to a later one, or finds the loop in the way.
import graph
import ./story { Scene }

// The line of the choice that's blamed, and the scenes from its own round to its own again.
pub data Loop { line: Int, names: List<Text> }

// Takes the scenes in the file's order, and renumbers each choice's `from` to match the new one.
// Also returns the new position of the file's first scene.
pub fn in_playing_order(take scenes: List<Scene>) -> (List<Scene>, Size) {
  require not scenes.is_empty()

  order = playing_order(scenes)
  var positions = List.filled(scenes.size, Size(0))
  for position, scene in order { positions[scene] = position }

  // The choices are moved, since a copy would be much of a long story's memory.
  var ordered = order.map(at => {
    entrances = replace(edit scenes[at].entrances, [])
    Scene { ..scenes[at], entrances }
  })

  for edit scene in ordered {
    for edit choice in scene.entrances { choice.from = positions[choice.from] }
  }

  (ordered, positions[0])
}

// Orders the scenes so that each comes after all those that lead to it.
fn playing_order(scenes: [Scene]) -> List<u32> {
  sources = graph.Graph.of(scenes, (edit edges, scene) => {
    for choice in scene.entrances { edges.add(choice.from) }
  })

  sources.reverse_toposort() catch cycle { fail loop_through(scenes, cycle.nodes.reversed()) }
}

// Describes a loop in which each scene leads to the next. It blames the choice that's furthest down
// the file, since that one has to lead back up.
fn loop_through(scenes: [Scene], ring: [u32]) -> Loop {
  last = ring.find_max_by(scene => scene) else panic("a loop has a scene")
  path = ring[last..] + ring[..=last]
  choice = scenes[path[1]].entrances.first_where(entrance => entrance.from == path[0])
    else panic("each scene in a loop leads to the next")
  Loop { line: choice.line, names: path.map(scene => scenes[scene].name) }
}
