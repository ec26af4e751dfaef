# The Train Doesn't Stop

This is a timetable puzzle for the terminal. Night trains snatch mailbags from trackside hooks and drop them in nets, without slowing. You get a map, a timetable and some letters, and you decide what goes in each bag, which trains take it and where it drops. You win the night if every letter reaches its address by its deadline.

## The rules
- A bag is filled where its letters were posted, or at a sorting office, which the map marks with `*`.
- Each station has one hook, and a bag goes on it 10 minutes before its train passes.
- A train carries any number of bags, but snatches one and drops one at a time.
- A sealed bag can change trains anywhere, as in `bag 2 from Ashby by Lark to Brook by Owl to Derby` on night 2.
- A sorting office opens any bag that ends there. Other stations accept a bag only if all of its letters are for them.

## Playing a night
Build the game, and give it a night's number. With no number it starts at night 1. Nights 1 to 5 are lessons. The later ones are invented from their numbers, and they grow at nights 11 and 21.

    stet build
    tmp/main 4

Here is the whole of night 4. Type what follows each `>`, which the game itself doesn't print. You can cut names to their initials, and leave out the small words. The first plan fails, because two bags want the hook at Brook. So the second sends letter 3 the wrong way, to be sorted at Ashby and catch the Meteor there.

    THE TRAIN DOESN'T STOP
    Type "help" for the rules and the commands.

    NIGHT 4: The wrong way
    Two letters need the Meteor, and Brook has one hook. But a train can carry any
    number of bags, if it snatches them at different stations.

      Ashby* ----- Brook ------ Crewe ------ Derby

    Trains (* is a sorting office)
      Lark    21:20 Derby   21:40 Crewe   22:00 Brook   22:20 Ashby*
      Meteor  22:40 Ashby*  23:00 Brook   23:20 Crewe   23:40 Derby

    Letters
      1  Brook to Ashby by 22:30
      2  Brook to Crewe by 23:30
      3  Brook to Derby by 23:45

    > bag 1 from Brook by Lark to Ashby
    Bag A: 1 from Brook by Lark to Ashby

    > bag 2 b m c
    Bag B: 2 from Brook by Meteor to Crewe

    > bag 3 b m d
    Bag C: 3 from Brook by Meteor to Derby

    > run
    Letter 1, Brook to Ashby by 22:30: on time
      22:00 Brook, in bag A on the Lark
      22:20 Ashby, delivered
    Letter 2, Brook to Crewe by 23:30: on time
      23:00 Brook, in bag B on the Meteor
      23:20 Crewe, delivered
    Letter 3, Brook to Derby by 23:45: NOT DELIVERED, waiting at Brook
      23:00 MISSED the Meteor at Brook (bag C):
            bag B was on the hook at 22:50

    On time: 2 of 3. Change the plan, and run it again.

    > scrap C
    Scrapped bag C.

    > put 3 in A
    Bag A: 1 3 from Brook by Lark to Ashby

    > bag 3 from Ashby by Meteor to Derby
    Bag D: 3 from Ashby by Meteor to Derby

    > run
    Letter 1, Brook to Ashby by 22:30: on time
      22:00 Brook, in bag A on the Lark
      22:20 Ashby, delivered
    Letter 2, Brook to Crewe by 23:30: on time
      23:00 Brook, in bag B on the Meteor
      23:20 Crewe, delivered
    Letter 3, Brook to Derby by 23:45: on time
      22:00 Brook, in bag A on the Lark
      22:20 Ashby, sorted
      22:40 Ashby, in bag D on the Meteor
      23:40 Derby, delivered

    Every letter is on time! You used 3 bags, and the postmaster used 3.
    Type "next" for another night.

You can run a plan as often as you like. `take 3 from A` takes a letter out of a bag, `at 22:55` shows where each letter would be by then, and `board Brook` lists a station's trains. `help` lists all the commands, and `quit` leaves.

## Asking the postmaster
If you're stuck, the postmaster works from the plan that you have. He looks for a *finish*, which only adds bags, or letters to your bags, and wins with no missed connection. `check` tells you how few bags a finish needs, or if there's none, how few you'd have to scrap. `hint` gives a clue to the next step, and if you ask again, the line to type. After a win, his count is the fewest bags that can win the night.

## Making a train late
`delay Nomad 5` makes the Nomad pass each of its stations 5 minutes late. Your plan is kept, so a bag may miss a connection, or make one that it used to miss. `show` prints the night again, with the new times and the trains that are late.

A delay is from 0 to 60 minutes, and replaces that train's last one. It's refused if no plan at all could then win. `delay none` puts every train back on time.

## How sure it is
**These things are proved,** for any plan:
- A hook holds one bag at a time, and a train drops at most one bag at a station.
- No bag leaves a station before it has arrived there.
- Every letter is always in exactly one place, and changes bags only at a sorting office.
- `run` offers you the next night exactly if every letter reached its address by its deadline.
- Your bags hold only tonight's letters, and ride only tonight's trains, at the times that they now run.
- A delay moves just its own train, by the minutes given, and keeps your plan. `delay none` always brings back the night's own timetable.
- A command that's refused changes nothing.

**These things are checked as you play.** Before the game shows a night or accepts a delay, it has run a plan that wins on that timetable. Before `check` says that your plan can still win, it has run the finish. It's proved that neither check can be skipped.

**The rest is only tested,** by examples and against slow models that are written separately:
- The game reads your lines as you meant them, and prints the right journeys, missed connections, places and timetables.
- The postmaster's counts are the fewest possible, and his hints keep to one finish and lead to a win.
- A delay is refused as impossible only if no plan could win.
- A number always gives the same night, and an invented night has no easy win.
- The game doesn't crash, and replies in under a second with up to 100 bags. Its searches have no time limit, so a slower case may exist.

To run the proofs and the tests, use `stet prove --thorough` and `stet test --thorough --scripts`. AGENTS.md is a guide to the code, and NOTES.md has the finer rules.
