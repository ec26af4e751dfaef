# Notes

## Open questions about the spec
SPEC.md is a brief, so these were decided here. The owner may want them otherwise.
- **How long does a bag occupy a hook?** Ten minutes, ending as its train passes. Each station has one hook. With no such time, "one bag at a time" would hardly ever matter.
- **How is a letter delivered where bags can't be reopened?** The bag is handed over whole, and only if every letter in it is for that station.
- **Can letters be bundled outside a sorting office?** Yes, once, at the station where they were posted.
- **How many bags can a train carry?** Any number, but it snatches one and drops one at most at each station. A dropped bag lands in a net, and doesn't need the hook.
- **Should every invented night need a wrong way, however long the route?** Only routes of up to three rides are ruled out. With longer ones, 44 of the first 20,000 nights can be won with no letter setting off away, starting with 1016, 1211 and 1381. Lifting the limit in `can_win_the_right_way` would replace those nights with others, so it was left, since a number should keep its night. None of the 20,000 can be won without a shared bag.

## Rules that must always hold
1. A hook holds one bag at a time, and a train drops one bag at a time.
2. No bag leaves a station before it has arrived there.
3. Every letter is always in exactly one place.
4. A letter changes bags only at a sorting office.
5. Every night that I'm given can be won: all of its letters can be delivered on time.
6. I'm told that I've won only if every letter reached its address by its deadline, and I'm told of every connection that was missed.

## Other rules
- Every letter is at its station before the first train. One that arrives in the minute of its deadline is on time.
- A bag that lands exactly 10 minutes before its next train makes it, and a hook is free again in the minute when its bag is snatched.
- A plan may have clashes and missed connections, which only show when it's run. An order is refused only if it can't be read, or names a letter or a ride that tonight doesn't have.
- An order gives its letters one by one, and then its stations in the order of travel. So `1 to 3` can't be read, and nor can `to Crewe by Lark from Ashby`.
- If two bags want a hook, the one that's due on it first gets it. In a tie, it's the one that was ordered first.
- If two bags on a train are meant for the same net, the first to be snatched is dropped. The other stays aboard for the rest of the night.
- A new bag leaves without any letter that isn't there, and isn't hung if it would be empty. If it can't get its first hook, its letters stay free for another bag.
- A bag that misses a later train stays sealed where it is, even at a sorting office. Only its first miss is reported.
- A bag that changes trains isn't opened or delivered at that station. So a letter may pass its address in a sealed bag, and come back.
- A letter that has been delivered, even by a sorting office, can't be bagged again.
- A night is won if every letter is on time, even if some spare bag missed its train. The count of bags is just for pride.
- The same number always gives the same night. Among routes of up to three rides, an invented night can't be won without a shared bag, or without a letter setting off away from its address. That includes routes that double back. A letter sets off away if its first ride leaves it more steps from its address, along the map's rows and columns.
- Nothing is saved, and going to a night empties the plan.
- Times run from noon to noon, so `at 09:00` is the morning after.
