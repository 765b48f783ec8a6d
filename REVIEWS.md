# Reviews

## 2027-01-07, of b4e603d
**No bug found.**

### What was tried
- 20,000 random stories, against a separate player with exact fractions. They had 0 to 8 traits,
  every rounding, change and comparison, and scenes out of order. Each was run with no limit given,
  with 1, with 2 to 6 and with one that just fits, and with random untested traits ignored. Findings,
  closest players, causes, routes and exit codes all agreed.
- 2,000 stories of up to 100 scenes that trade two traits, with ranges at the ends of 16 bits and
  requirements outside them. None crashed. Their causes weren't compared with anything.
- Near misses of the syntax, odd Unicode, control characters, odd names for `--ignore`, the ends of
  `--max-states`, an empty file, a folder, a pipe, a full disk, and a report fed back as a story.
- 100,000 scenes in a row, in a loop and as one scene's endings, and 100,000 choices into one scene.

### For the owner to decide
README.md or NOTES.md allows each of these, but they could hurt a writer. The likeliest is first.

1. **Should a price that's paid exactly count as hanging on a thousandth?** It does now, so the cause
   can be withheld in a short story of two traits. This one has 13 scenes:

   ```sh
   { printf 'rounding down\ntrait trust 0..100 starts 20\ntrait gold 0..60 starts 0\n'
     n=0
     for p in 7 10 13 16 8 11 14 17 9 12; do
       echo "scene s$n"; n=$((n + 1))
       echo "choice Talk -> s$n: trust +$p%"
       echo "choice Work -> s$n: gold +10"
     done
     printf 'scene s10\nchoice Leave -> road\nchoice Buy -> home if gold >= 40\n'
     printf 'ending road\nending home requires trust >= 66\n'
   } | tmp/main -
   ```

   It says "Whether rounding is the cause couldn't be decided" of `home`. Rounding is the cause: work
   in s0, s1, s4 and s8, and unrounded trust is 67.3 with exactly 40 gold, which is never rounded.
   The cause is told with `gold > 39`, or with gold in 0..100. Of 253 dead endings in stories of this
   shape, 85 got no cause.
2. **Should a key count as one of the two traits?** Add `trait pass 0..1 starts 1` to
   examples/crown.story, and `and pass >= 1` to its ending. Nothing changes `pass`, but "Rounding is
   the cause" becomes "couldn't be decided".
3. **Should an `if` or a change before the arrow be refused?** It's taken as part of the label, with
   no warning. With gold at 0, `choice Bribe him if gold >= 20 -> yard` gets a route and exit 0,
   where the lock that was meant gives exit 1. `choice Go: trust +20% -> hall` changes nothing.
4. **Should `--ignore` work on a tested trait?** NOTES.md asks this already. Even `requires a >= 0`,
   with `a` in 0..1, gets it refused, so the option can't help a chapter whose endings test every trait.
5. **Should a limit that hides a stall for some players give exit 3?** The story below lists `t +10%`
   as doing nothing at 99. With `--max-states 1` it lists nothing, not even as undecided, and exits 0.
   It does warn that "Some findings may be missing".

   ```text
   rounding down
   trait t 0..100 starts 50
   scene a
     choice x -> b
     choice y -> b: t = 99
   scene b
     choice z -> e: t +10%
   ending e
   ```
6. **Do very long stories matter?** `--max-states 20` bounds neither of these.
   - One ending that nothing leads to takes a story of 100,000 scenes, with eight traits and four
     choices each, from 1.3 to 51 seconds. At 10,000 scenes it's from 0.2 to 5 seconds.
   - 5,000 scenes in a row, each with an ending of its own, print 510 MB of routes and take 1.1 GB.
