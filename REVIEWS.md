# Reviews
The owner has answered questions 1 to 11 below. README.md and NOTES.md say what holds now.

## 2027-01-07, of b4e603d
**No bug found.**

### What was tried
- 20,000 random stories, against a separate player with exact fractions. They had 0 to 8 traits,
  every rounding, change and comparison, and scenes out of order. Each was run with no limit given,
  with 1, with 2 to 6 and with one that just fits, and with random untested traits ignored. Findings,
  closest players, causes, routes and exit codes all agreed.
- 2,000 stories of up to 100 scenes that trade two traits, with ranges at the ends of 16 bits and
  requirements outside them. None crashed. Their causes weren't compared with anything.
- Near misses of the syntax, odd Unicode, control characters, odd names for `--ignore`, the ends of
  `--max-states`, an empty file, a folder, a pipe, a full disk, and a report fed back as a story.
- 100,000 scenes in a row, in a loop and as one scene's endings, and 100,000 choices into one scene.

### For the owner to decide
README.md or NOTES.md allows each of these, but they could hurt a writer. The likeliest is first.

1. **Should a price that's paid exactly count as hanging on a thousandth?** It does now, so the cause
   can be withheld in a short story of two traits. This one has 13 scenes:

   ```sh
   { printf 'rounding down\ntrait trust 0..100 starts 20\ntrait gold 0..60 starts 0\n'
     n=0
     for p in 7 10 13 16 8 11 14 17 9 12; do
       echo "scene s$n"; n=$((n + 1))
       echo "choice Talk -> s$n: trust +$p%"
       echo "choice Work -> s$n: gold +10"
     done
     printf 'scene s10\nchoice Leave -> road\nchoice Buy -> home if gold >= 40\n'
     printf 'ending road\nending home requires trust >= 66\n'
   } | tmp/main -
   ```

   It says "Whether rounding is the cause couldn't be decided" of `home`. Rounding is the cause: work
   in s0, s1, s4 and s8, and unrounded trust is 67.3 with exactly 40 gold, which is never rounded.
   The cause is told with `gold > 39`, or with gold in 0..100. Of 253 dead endings in stories of this
   shape, 85 got no cause.
2. **Should a key count as one of the two traits?** Add `trait pass 0..1 starts 1` to
   examples/crown.story, and `and pass >= 1` to its ending. Nothing changes `pass`, but "Rounding is
   the cause" becomes "couldn't be decided".
3. **Should an `if` or a change before the arrow be refused?** It's taken as part of the label, with
   no warning. With gold at 0, `choice Bribe him if gold >= 20 -> yard` gets a route and exit 0,
   where the lock that was meant gives exit 1. `choice Go: trust +20% -> hall` changes nothing.
4. **Should `--ignore` work on a tested trait?** NOTES.md asks this already. Even `requires a >= 0`,
   with `a` in 0..1, gets it refused, so the option can't help a chapter whose endings test every trait.
5. **Should a limit that hides a stall for some players give exit 3?** The story below lists `t +10%`
   as doing nothing at 99. With `--max-states 1` it lists nothing, not even as undecided, and exits 0.
   It does warn that "Some findings may be missing".

   ```text
   rounding down
   trait t 0..100 starts 50
   scene a
     choice x -> b
     choice y -> b: t = 99
   scene b
     choice z -> e: t +10%
   ending e
   ```
6. **Do very long stories matter?** `--max-states 20` bounds neither of these.
   - One ending that nothing leads to takes a story of 100,000 scenes, with eight traits and four
     choices each, from 1.3 to 51 seconds. At 10,000 scenes it's from 0.2 to 5 seconds.
   - 5,000 scenes in a row, each with an ending of its own, print 510 MB of routes and take 1.1 GB.

## 2027-01-07, second review, of a828eee
**No bug found.** This one looked where the one above didn't, and its six questions still stand.

### What was tried
- 60,000 stories against a separate reader, most with a typo or with a line lost, doubled or joined
  to the next. They had names such as `if`, `and`, `-5` and `0..9`. The 18,681 that were valid got the
  same report as a tidy copy. The rest were refused at the right line, and each of the 3,486 loops
  that were printed was real.
- 24,285 causes against exact fractions, in 2,000 stories of 20 to 250 steps with up to 256 ways
  through. They used all six comparisons on up to four traits at once. Each was told, and was right.
- Four large stories against the program from before `--ignore`: the same reports, time and memory.
- A file cut short at every byte, given twice, in UTF-16 or Windows-1250, and reached through links
  and a FIFO. Options before the file, odd file names, closed streams, signals, and a writer or a
  reader that waits for over a minute.
- Values in steps of 256, 1,024 and 4,096, to crowd the set of states, and a line of 40,000
  requirements. Neither was slow. Running out of memory gives a message and exit 102, which
  README.md's table doesn't list.

### For the owner to decide
README.md or NOTES.md allows each of these, but they could hurt a writer. The likeliest is first.

7. **Should README.md advise `gold > 39` for `gold >= 40`?** It only moves the gap of question 1, to
   the player who's one point short. In that question's story, write `gold +13` for `gold +10`, and
   `trust >= 68` for `trust >= 66`. With `gold >= 40`, `home` "would be dead without rounding too".
   With `gold > 39`, as advised, the cause "couldn't be decided". So a writer has to try both.
8. **Should the limit keep some players from each choice into a scene?** One choice can fill a scene,
   and then nobody is kept who took a later one. This story leaves `vault` undecided, with exit 3,
   though anyone can take the key just before the door:

   ```sh
   { for t in a b c d; do echo "trait $t 0..100 starts 50"; done
     echo 'trait key 0..1 starts 0'
     for n in $(seq 0 29); do
       echo "scene s$n"
       for p in a:b b:c c:d d:a; do
         echo "choice Talk -> s$((n + 1)): ${p%:*} +$((10 + n % 7))%, ${p#*:} -$((5 + n % 11))%"
       done
     done
     printf 'scene s30\nchoice Leave it -> door\nchoice Take it -> door: key = 1\n'
     printf 'scene door\nchoice Go -> road\nchoice Unlock -> vault if key > 0\n'
     printf 'ending road\nending vault\n'
   } | tmp/main -
   ```

   The report says to raise the limit, but `--max-states 5000000` takes a minute and 2.5 GB, and
   still exits 3. Swapping `Leave it` and `Take it` gives a route and exit 0. So does
   `--ignore a --ignore b`, at once, but the report doesn't suggest that option.
9. **Are minutes acceptable for a story with many percentages?** README.md warns of "over two
   minutes". These 31 scenes take three and a half, though with `rounding up` no change can round to
   nothing, and nothing is required. With points in place of the percentages they take 9 seconds.
   `--max-states 1` gives the same findings and route in 5 ms. Six choices of three changes take 26
   seconds.

   ```sh
   awk 'BEGIN { print "rounding up"
     for (t = 0; t < 8; t++) print "trait t" t " 0..100 starts 50"
     for (s = 0; s < 30; s++) {
       print "scene s" s
       for (c = 0; c < 10; c++) {
         printf "choice c -> s%d", s + 1
         for (t = 0; t < 8; t++) printf "%s t%d %s%d%%", t ? "," : ":", (t + c) % 8,
           (s + c * t) % 2 ? "+" : "-", 5 + (s * 7 + c * 3 + t * t) % 20
         print ""
       }
     }
     print "ending s30" }' | tmp/main -
   ```
10. **Should other line breaks be refused, as a lone carriage return is?** After a comment, U+2028,
    U+2029, U+0085, a vertical tab or a form feed hides what follows, with no warning. Text that's
    pasted from a word processor can have these, and some editors show them as a new line. This exits
    0, and with `\n` in place of the U+2028 it lists `Beg` as dead and exits 1:

    ```sh
    { printf 'trait trust 0..100 starts 50\nscene a\nchoice Stay -> e\n'
      printf '# too hard?\342\200\250choice Beg -> e if trust >= 90\nending e\n'
    } | tmp/main -
    ```
11. **Should an ignored trait count toward the eight?** A story of nine traits is refused with "a
    story has at most 8 traits", even when `--ignore` names one that nothing tests. Its writer still
    has to keep a copy that's cut by hand.
