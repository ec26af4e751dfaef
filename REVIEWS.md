# Reviews

## 2027-01-07, at 4caa64c
One bug, about speed. I found no wrong answer, lost letter or panic.

### Bug: `check` and `hint` can take several seconds with under 100 bags
**Input:** night 145944, five delays that are all accepted, and 98 bags. Each bag has one letter and one ride that could help it, so `3blc` stands for `bag 3 b l c`.

    bags='3blc 3cmb 3cnb 3boc 3bpc 3crb 3bsc 3bvg 3cvb 3cvg 3bwg 3cwg 8hnc
      7elb 7elc 7cnb 7boc 7eob 7eoc 7bpc 7epb 7epc 7crb 7bsc 7esb 7esc 7bvg 7cvb 7cvg 7evg
      7bwg 7cwg 7ewg 2blc 2cnb 2boc 2bpc 2crb 2bsc 2bvg 2cvb 2cvg 2bwg 2cwg
      1alb 1alc 1ale 1bne 1cne 1boc 1bpc 1ase 4dlb 4dlc 4boc 4bpc 4bsc 4dsc
      5dlb 5dlc 5dle 5bne 5cnb 5cne 5boc 5bpc 5bre 5crb 5cre 5bsc 5dsb 5dsc 5dse 5bve 5cvb
      5cve 5bwe 5cwe 9hnb 9hnc 9crb 9hrb 9hrc 9bsc 9bvg 9cvb 9cvg 9bwg 9cwg
      6dlb 6dlc 6cnb 6boc 6bpc 6crb 6dsb 6bvg 6cvg'
    time {
      printf 'delay %s\n' 'Nomad 60' 'Owl 20' 'Raven 15' 'Wraith 5' 'Meteor 5'
      printf '%s\n' $bags | sed 's/./ &/g; s/^/bag/'
      echo check
    } | tmp/main 145944

**Right answer:** a reply in under a second. NOTES.md says "Each reply takes under a second, on any night, with 100 bags in the plan."

**What it did:** `check` took 4 s on an idle machine, and so did `hint` in its place. Without that last line, the sitting takes 0.4 s.

It's rare. Of about 120 nights on which I sought slow plans, no other took over 0.11 s. With its trains on time, this night's worst was 0.6 s. Past the promised size, a plan of 525 bags took 26 s with the delays above, on a busy machine.

### For the owner to decide
These are deliberate or already noted. I tried each.
- **Most delays of 15 minutes are refused,** since no plan could then win (the open question in NOTES.md). On nights 1 to 100, that's 511 of the 846 trains. `delay Owl 15`, the example in the ticket and in `help`, is refused on 53 of those nights, including every lesson that has an Owl.
- **A train can't always be put back on time.** On night 10, after `delay Owl 5` and `delay Lark 5`, `delay Owl 0` gets `No plan could win the night with the Owl running on time.` The ticket gives `The Owl is running on time.` The Lark has to go back first, but the reply doesn't say so, and `show` doesn't mark late trains.
- **`next` and `night` throw the plan away without warning,** even on going to the same night, and it can't be got back. That's also the only way to undo all delays at once.
- **A delay can remove what makes a night hard,** while its briefing stays the same. After `delay Meteor 5`, night 14 can be won with no shared bag. Even with no delay, longer routes win night 1016 with no letter setting off the wrong way.

### What I tried
- About 3,900 random sittings on the built program, with lessons and nights up to a billion, against a separate model of the rules. They mixed `bag`, `put`, `take` and 34,000 delays, and then followed the hints to a win. Timetables, boards, places, verdicts, misses, refused delays, counts of bags and bags to scrap all agreed. Four sittings were too large for my model to finish.
- The 16 given cases, which match exactly.
- Odd text: signs, leading zeros, huge numbers, commas, stars, words out of order, a 10 MB line, and the game piped into itself. Also rides that go back in time, `at` on either side of noon, night 0, and `next` from the last night.
- Speed: I opened 300,000 nights, ranked them by how many routes delays could open, and sought slow delays and plans on the top 120.

### What's called proved
I read each of README.md's proved rules against its claims, and corrected one. No claim says that `next` or `night` puts the trains back on time, so that's now listed as only tested. README.md also gives the slow reply above, and says that a night's difficulty isn't checked again after a delay.

## 2027-01-07, at 077d2cf
A second look, where the review above didn't go. I found no new kind of bug, but the slow reply above needs far fewer bags than it says.

### Bug, still open: `check` and `hint` take over a second with just six bags
**Input:** the same night and delays as above.

    time {
      printf 'delay %s\n' 'Nomad 60' 'Owl 20' 'Raven 15' 'Wraith 5' 'Meteor 5'
      printf 'bag %s\n' '3 c v b' '2 c v b' '3 c n b' '3 b s c' '7 c n b' '2 c n b'
      echo check
    } | tmp/main 145944

**Right answer:** a reply in under a second, which NOTES.md promises on any night with up to 100 bags.

**What it did:** `check` took 1.7 s on an idle machine, and so did `hint` in its place. The sitting takes 2.2 s with that last line, and 0.55 s with `plan` instead. So a plan that a player would type by hand is enough, though README.md mentions only the one of 98 bags.

I saw it on no other night. With its trains on time, this night's worst was 0.93 s, with 99 bags.

### For the owner to decide
- **Two late trains can each stop the other from going back on time.** The review above found that one may have to go back first, but sometimes neither can. On night 830, `delay Pilot 5`, `delay Meteor 15` and `delay Pilot 10` are accepted. Then `delay Pilot 0` and `delay Meteor 0` both get `No plan could win the night with the … running on time.`, though the night can be won with both on time. Each refusal follows NOTES.md, but the ticket and README.md say that a delay of 0 puts a train back. The player has to hit on another delay first, such as `delay Pilot 5`, or lose the plan by `night 830`. Random delays led to such a lock on 12 of the first 1,185 nights, the first being night 49.

### What I tried
- The ticket's promise that a sitting with no `delay` gets the same replies. In 3,000 random sittings of 530,000 lines in all, without `help`, the output was the same as that of the build before the ticket (5dd05d3).
- In those sittings, that hints begin afresh exactly when the plan changes, that each clue agrees with the line that follows it, and that the same plan gets the same hint.
- About a million openings: nights 6 to 20,000, and random ones up to the largest number. Each map had just the timetable's track and offices, and each opening fitted in 80 columns. None took over 0.09 s to invent.
- Whether routes of over three rides can avoid a shared bag, which README.md leaves unchecked. By a separate search, they can't on any of nights 6 to 20,000.
- Speed on nights that a player would reach: I sought slow delays and plans on the 24 of nights 21 to 1,000 that have the most routes. The worst reply took 0.02 s. On ten hard nights, the slowest `delay` that I could find took 0.2 s.
- A real terminal, with backspace, an arrow key and Ctrl-D. Also CRLF, tabs, a byte order mark, control characters, no last newline, odd arguments, a closed input, a folder as input, and a full disk as output.
