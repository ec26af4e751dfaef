# Notes

## Rules that must always hold
1. A hook holds one bag at a time, and a train drops one bag at a time.
2. No bag leaves a station before it has arrived there.
3. Every letter is always in exactly one place.
4. A letter changes bags only at a sorting office.
5. Every night that I'm given can be won, whichever trains are late: all of its letters can be delivered on time.
6. I'm told that I've won only if every letter reached its address by its deadline, and I'm told of every connection that was missed.
7. From any plan, typing what the postmaster would say, again and again, wins the night.
8. I'm told that my plan can still win only if it can, and to scrap bags only if it has no finish.
9. No winning plan has fewer bags than the postmaster's count, with the trains as they now run.
10. Every command goes by the same timetable. No bag rides a late train at its old times.
11. A delay changes only that train's times. The other trains, the letters and their deadlines stay as they were.
12. Whatever I've delayed, `delay none` is never refused, and gets me back to the night's own timetable with my plan kept.
13. `show` lists exactly the trains that are late, in the timetable's order, each with its true delay.
14. While I only follow the hints, the postmaster keeps to one best finish, so a bag that he has given or filled never needs more.

## Other rules

### Nights
- Among routes of up to three rides, even those that double back, an invented night whose trains are on time can't be won without a shared bag, or without a letter setting off the wrong way. That means that its first ride leaves it more steps from its address, along the map's rows and columns. Longer routes may avoid the wrong way, as on night 1016.
- Nothing is saved, and going to a night, even the same one, empties the plan and puts every train back on time.
- Times run from noon to noon, so `at 09:00` is the morning after.

### Running a plan
- Every letter is at its station before the first train. One that arrives in the minute of its deadline is on time.
- Outside a sorting office, letters can be bundled once, at the station where they were posted. A letter that has been delivered, even by a sorting office, can't be bagged again.
- A bag that lands exactly 10 minutes before its next train makes it, and a hook is free again in the minute when its bag is snatched. A dropped bag lands in a net, and doesn't need the hook.
- If two bags want a hook, the one that's due on it first gets it. In a tie, it's the one that was ordered first, however either has been refilled or delayed since.
- If two bags on a train are meant for the same net, the first to be snatched is dropped. The other stays aboard for the rest of the night.
- A new bag leaves without any letter that isn't there, and isn't hung if it would be empty. If it can't get its first hook, its letters stay free for another bag.
- A bag that misses a later train stays sealed where it is, even at a sorting office. Only its first miss is reported.
- A bag that changes trains isn't opened or delivered at that station. So a letter may pass its address in a sealed bag, and come back.
- A night is won if every letter is on time, even if some spare bag missed its train. The count of bags is just for pride.

### Changing a plan
- A plan may have clashes and missed connections, which only show when it's run. An order is refused only if it can't be read, or names a letter or a ride that tonight doesn't have.
- An order gives its letters one by one, and then its stations in the order of travel. So `1 to 3` can't be read, and nor can `to Crewe by Lark from Ashby`.
- `put` and `take` leave a bag its label and its rides. Putting in a letter that's there already changes nothing, and taking out the last one scraps the bag.
- They refuse a line for its form first, then for an unknown letter, and then for an unknown bag. Last, `take` refuses the first letter that isn't in the bag.
- `put 2 3` and `put 2 in` lack a bag, and get the example. But labels run on to IN and FROM, and while the plan has such a bag, that last word is its label.
- `scrap` replies with a line for each label, as typed. A repeat counts once, and the first unknown label is refused.

### The postmaster's help
- A finish's routes may be of any length, double back, or change trains sealed at a sorting office. A *best* finish has the fewest bags, and my plan has no say in a tie between two of them.
- `check` changes nothing. It says that my plan needs no help if it wins, even with a miss.
- Between two choices of as few bags to scrap, the oldest bag on which they differ is kept. `hint` names them at once, oldest first.
- If there's a finish, `hint` takes a best one, which is always the same for the same night, delays and plan. Of its bags that I lack or haven't filled, it picks the one that's hung first, with ties by the station's name.
- The first hint gives a new bag's station and letters, or says which bag of mine should hold more. The second gives the line to type, and repeats until the plan or a train's times change. Then hints begin afresh.
- Each reply takes under a second, on any night, with 100 bags in the plan.

### Late trains
- Several trains may be late at once, and `clear` leaves them late. They keep their places in the timetable, and `show` lists them between it and the letters.
- The minutes are in digits alone. `+5` gets the example, since delays don't add up.
- "none" can't be cut short, and in `delay none 0` it's read as a train's name.
- `delay` refuses a line for its form or its minutes first, then for a train that's unknown or isn't running, and last if no plan at all could win with the new times. Spoiling just my own plan is allowed.
- That last refusal reads `No plan could win the night with the Lark running 6 minutes late.` Even `delay Owl 0` gets it, if another late train needs the Owl to wait, and then a second line points to `delay none`.
