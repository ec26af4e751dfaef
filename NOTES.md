# Notes

## Open questions about the spec
SPEC.md is a brief, so these were decided here. The owner may want them otherwise.
- **How long does a bag occupy a hook?** Ten minutes, ending as its train passes. Each station has one hook. With no such time, "one bag at a time" would hardly ever matter.
- **How is a letter delivered where bags can't be reopened?** The bag is handed over whole, and only if every letter in it is for that station.
- **Can letters be bundled outside a sorting office?** Yes, once, at the station where they were posted.
- **How many bags can a train carry?** Any number, but it snatches one and drops one at most at each station. A dropped bag lands in a net, and doesn't need the hook.

## Rules that must always hold
1. A hook holds one bag at a time, and a train drops one bag at a time.
2. No bag leaves a station before it has arrived there.
3. Every letter is always in exactly one place.
4. A letter changes bags only at a sorting office.
5. Every night that I'm given can be won: all of its letters can be delivered on time.
6. I'm told that I've won only if every letter reached its address by its deadline, and I'm told of every connection that was missed.
