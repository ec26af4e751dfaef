# The Train Doesn't Stop

A timetable puzzle for the terminal. Night trains snatch mailbags from trackside hooks and drop them in nets, without slowing. You get a map, a timetable and some letters with deadlines, and you decide what goes in each bag, which trains take it and where it drops.

    stet build
    tmp/main       # start with the first lesson
    tmp/main 12    # or on any night

Nights 1 to 5 are lessons. After those, each night is invented from its number, and they grow at nights 11 and 21.

## The rules
- A bag is filled where its letters were posted, or at a sorting office (`*`).
- It goes on the station's one hook 10 minutes before its train passes.
- A train carries any number of bags, but snatches one and drops one at a time.
- A sealed bag can change trains anywhere, as in `bag 2 from Ashby by Lark to Brook by Owl to Derby` on night 2.
- A sorting office opens any bag that ends there. Other stations accept a bag only if all of its letters are for them.

## Playing
This is night 4:

      Ashby* ----- Brook ------ Crewe ------ Derby

    Trains (* is a sorting office)
      Lark    21:20 Derby   21:40 Crewe   22:00 Brook   22:20 Ashby*
      Meteor  22:40 Ashby*  23:00 Brook   23:20 Crewe   23:40 Derby

    Letters
      1  Brook to Ashby by 22:30
      2  Brook to Crewe by 23:30
      3  Brook to Derby by 23:45

Type these lines. Names can be cut to their initials, and the small words left out.

    bag 1 from Brook by Lark to Ashby
    bag 2 b m c
    bag 3 b m d
    run

The report has each letter's journey, and shows why this plan isn't the answer:

    Letter 2, Brook to Crewe by 23:30: on time
      23:00 Brook, in bag B on the Meteor
      23:20 Crewe, delivered
    Letter 3, Brook to Derby by 23:45: NOT DELIVERED, waiting at Brook
      23:00 MISSED the Meteor at Brook (bag C):
            bag B was on the hook at 22:50

Then `scrap B C` takes bags out of the plan, and `put 3 in A` and `take 3 from A` change a bag's letters. `at 22:55` shows where each letter would be, and `board Brook` lists a station's trains. `help` has all the commands.

## Asking the postmaster
He works from your plan. A *finish* of it only adds bags, or letters to your bags, and wins with no missed connection. `check` says how few bags a finish needs, or else how few you'd have to scrap. `hint` gives the next step: first a clue, and then the line to type. Bags that have to go are named at once. To go on with the plan above:

    > check
    Your plan has gone wrong. The postmaster would scrap 1 bag.
    > hint
    The postmaster would say: scrap C
    > scrap C
    Scrapped bag C.
    > hint
    Bag A should hold more.
    Ask again for its letters.
    > hint
    The postmaster would say: put 3 in A

While you only follow his hints, he keeps to one finish, so a bag that he has given or filled never needs more. After a win, his count is the fewest bags that can win the night.

## Making a train late
`delay Owl 15` makes the Owl pass each of its stations 15 minutes late, and every command then goes by the new times. Your plan is kept, so a bag may miss a connection, or make one that it used to miss. This is night 2:

    > bag 2 a l b n d
    Bag A: 2 from Ashby by Lark to Brook by Nomad to Derby
    > check
    Your plan has gone wrong. The postmaster would scrap 1 bag.
    > delay Nomad 5
    The Nomad is running 5 minutes late.
    > check
    Your plan can still win, with 2 bags in all.
    > delay Meteor 60
    No plan could win the night with the Meteor running 60 minutes late.

A delay is from 0 to 60 minutes, and replaces that train's last one. It's refused if no plan at all could win, so there's always a way to put things right. `delay Nomad 0` puts one train back on time, though that's refused too if another late train needs it to wait. `delay none` puts them all back, keeps your plan, and is never refused.

While any train is late, `show` lists it under the timetable:

    Running late
      Nomad   5 minutes

## How sure it is
**Proved,** for any plan (src/night.stet):
- A hook holds one bag at a time, and a train drops at most one bag at a station.
- No bag leaves a station before it has arrived there, and it leaves with just the letters that it brought.
- In every minute, a letter is in exactly one place. It sets off from where it was posted, and each later ride starts where the last one ended.
- A letter changes bags only at a sorting office, at the end of its bag's last ride. Any other station accepts a bag exactly if all of its letters are for that station. A delivered letter never travels again.
- No bag takes a ride, or holds a letter, that the plan didn't give it.
- A letter either makes each ride that the plan has for it, or misses it, and never both. It misses one only if it wasn't there to be hung, or another bag had the hook. A bag is carried past its drop only if another was dropped there.
- A letter's list of missed trains has every one that it was due on and didn't make, and no others.

**Proved,** of the game (src/game.stet, src/advice.stet, src/railway.stet and src/report.stet):
- Whatever you type, your plan has only tonight's letters, and rides from tonight's timetable as it now runs.
- A delay that's accepted puts its train that many minutes behind the night's own timetable, and no bag rides that train at any other times. The other trains, their order, the letters and their deadlines stay as they were. Reading the train's name and the minutes is only tested.
- Whatever is late, `delay none` isn't refused, and brings back the night's own timetable. Reading the line's words is only tested.
- After a delay, or `delay none`, each bag has the same label, letters, trains, stations and place in the plan. Hints begin afresh exactly if some train's times have changed.
- Given a timetable whose trains are each up to 60 minutes behind the night's own, the list of late trains has just those that are late, each with its true delay. That `show` prints this list for tonight, in the timetable's order, is only tested.
- Only `delay`, `next` and `night` change the trains' times. That going to a night puts them all back on time is only tested.
- A letter's verdict reads "on time" exactly if it was delivered by its deadline. Otherwise it says how late the letter was, or where it ended up.
- `run` ends by offering the next night exactly if every letter was on time.
- A `bag`, `put`, `take`, `scrap` or `delay` that's refused changes nothing, and nor does `check`.
- The postmaster finds that a plan needs no help exactly if it gets every letter there on time. That `check` and `hint` then say so is only tested.

The proofs don't rule out a crash. They cover how a letter's place, missed trains and verdict are worked out, but it's only tested that `at` and `run` print those for your plan, with no letter left out. The rest of the text is only tested too, including the wording of a place or a time, and the count of letters on time.

**Checked on every call:**
- Before a night is shown, or a delay changes its times, the postmaster's own plan is run on that timetable, and has to win. `delay none` goes back to the timetable that passed when the night was shown. It's proved that no night or delay can skip that check, and that a plan which passes it delivers every letter on time, by that night's trains.
- Before an invented night is shown, a search has to find that it can't be won without a shared bag, or without a letter setting off away from its address. That covers routes of up to three rides, and on about one night in 450, longer ones avoid the wrong way. The search isn't run again after a delay, and it isn't proved. It's tested against a separate player who tries every way, on nights 6 to 500 and on random ones.
- Before `check` counts the bags that your plan can still win with, the finish is run through the night. It's proved that this can't be skipped, and that a finish which passes keeps your bags' rides and letters, uses only tonight's trains, and delivers every letter on time with no missed train.

**Only tested:**
- That a finish has the fewest bags, that you're told to scrap only if there's none, which bags those are, and that following the hints wins. The searches (src/finish.stet and src/salvage.stet) are compared with a model that lists every win, on 90 nights with plans of up to 100 bags. So is each step of following the hints, on 40 nights.
- That the postmaster keeps to one finish while you follow his hints. That's tried on 300 nights, from no plan and from random bags and delays.
- That a delay is refused as impossible only if no plan could win. That's compared with the same model for every single delay in the lessons, and for 12 random delays in a row on each of 40 nights. After each of those that's accepted, `run`, `at`, `check`, `hint`, `delay none` and the late trains in `show` are compared with the models too. That `show` and `board` give the new times is tested by examples.
- That a reply takes under a second with up to 100 bags, on seven of the hardest nights among the first 1,500,000. Three of them are tried with several trains late, and on two the test seeks out slow plans and delays. The searches are exact and have no time limit, so a slower case may exist. The slowest that a much longer hunt found took 0.2 seconds.
- What `run` and `at` print, which of two bags gets a hook in a tie, and which gets a net. Those are compared with a separate minute-by-minute model, on 2,000 random plans and on 300 that are typed into the game.
- That the search for a new night ends, and that a number keeps its night, on the first 2,000 nights.
- That an order is refused if its "to" or "from" goes against how it would be read, with any two small words put anywhere in two orders.
- That an order is otherwise read as it was meant, the other commands, the map and the timetable, by examples.
