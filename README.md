# Story Stat Reachability

Finds the scenes of a branching story that integer rounding has made unreachable.
