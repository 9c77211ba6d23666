# Reviews

## 2027-01-07, at 977095d

No bug was found.

### What was tried

- 2,500 random matches against a model written for this review, with many ties, retirements and
  names that bat again. It compared the best stands (choice, order, figures, lengths and markers),
  the batters' and bowlers' figures, and the turning points' rates. All agreed.
- About 4,000 pairs of long, similar names, as teams and as partners. No pair was cut to the same
  words.
- Odd values of `--best-stands`, and odd logs: a byte-order mark, other line ends, stray quotes,
  markup and control characters in names, the same log twice, one cut short, and the picture piped
  back in.
- Saving over a log by a hard link, a symbolic link and a descriptor, and saving to a full disk.
- Large logs: two innings of 1,000 overs, 2,000 spare columns, names of 100,000 letters, and 100,000
  partnerships. The slowest took 2.5 seconds.
- The sample and a 0/10 tie with Urdu names, in Chromium. There were no fonts for Tamil or
  Malayalam, so how wide scripts fit wasn't seen.

### For the owner to decide

Each of these is as README.md or NOTES.md allows, but could mislead a user. Rows are under the
header `team,striker,non_striker,runs,extras,call,dismissed`.

1. **A misspelled team can win.** `Owls,Ann,Bea,1,0,,` and then `Owl,Ann,Bea,4,0,,` gives "Owl won
   by 10 wickets", though the same two batters are in. `Café` with its accent encoded in two ways
   does the same, and then both teams' names look identical. Should that be refused?
2. **Forgetting `--overs` changes the result,** and not just the required rate. A 10-over match that
   ends 60/0 to 0/0 reads "Foxes need 61 runs from 60 balls", and not "Owls won by 60 runs".
3. **A repeated row is a second wicket.** `Owls,Ann,Bea,0,0,,Ann` twice gives 0/2, with no warning.
4. **The gray bar shrinks the bars that `--best-stands` is meant to show off.** If Owls have four
   stands of 6 and Foxes have one, every bar is 410 px. With `--best-stands 1`, both named bars are
   137 px and the gray one is 410. The ticket says that an innings like Foxes' shows "just as it
   does today". On the sample with N = 1, gray is the longest bar in both innings. This is the
   second open question in NOTES.md.
5. **Two partners can have the same name on the scorecard.** Take three batters whose names begin
   `Warnakulasuriya Patabendige Ushantha`, and end `Perera`, `Dilshan Perera` and `Dilshan Mendis`.
   The first two both read "Warnakulasuriya Pataben… Perera". Only the tooltips differ, and a game's
   screen may have none.
6. **An impossible wicket can be credited.** With `bowler,how,fielder` added, the row
   `Owls,Ann,Bea,0,4,leg-bye,Ann,Kim,bowled,` is drawn as "b Kim", with 4 leg-byes. The list of
   refusals doesn't have byes or leg-byes on a bowler's wicket.
7. **A log that can't be read can be saved over.** `-o` replaces a copy of the sample that's in
   UTF-16, or whose lines end in a lone CR, as some spreadsheets save them. Its header isn't
   recognized, so it counts as any other file.
8. **Two stray quotes in a spare column hide deliveries.** With a `note` column, four rows of 4 runs
   whose notes are each a ditto mark (`"`) give 8/0, with no warning. That's valid CSV, in which the
   second and fourth rows are inside a note.
