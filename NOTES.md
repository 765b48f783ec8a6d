# Notes

## Open questions about the spec
- **How does the studio's engine round?** The spec doesn't say, and the answers depend on it. A story
  can choose with a `rounding` line. Without one, a change goes to the nearest whole number, and a
  half goes up. It's the size of the change that's rounded, and not the new value.
- **Can a trait be lowered?** The spec only describes raising. Here `-20%` is its mirror image, and
  takes away a fifth of the distance left to the minimum.
- **What are "a few small traits"?** Here, up to 8, with values from -32,768 to 32,767.
- **What does the state limit count?** Here, the combinations of values that are kept for one scene.
  So a crowded scene leaves other branches decided, and routes are still found beyond it.

## Rules that must always hold
1. If I follow a printed route, I get into each scene on it, with exactly the trait values shown.
2. A scene is never called unreachable if some way of playing reaches it.
3. If the state limit may have hidden the way to a scene, the scene is marked undecided. Scenes that
   the limit didn't affect still get an answer.
4. A change moves a trait by its percentage of the distance left, rounded once, and never takes it
   past its minimum or maximum.
5. I'm never told that a change always rounds to no effect if some player would see it work.
6. Rounding is only blamed for a dead scene that could be reached without it, and only cleared of one
   that couldn't.
7. A story with a loop or another mistake is refused, with the line at fault.
