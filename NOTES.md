# Notes

## Open questions about the spec
- **What counts as "going on", in rules 7 and 8?** I took it to include each dead parent that the schedules and the ranges of lives can't rule out, though no particle of its may be alive. That can far outnumber the particles. Is that acceptable in these cases, or should `Effect.new` refuse an endless child of an endless parent, which would end the last two?
  - A parent's life has a wide range, and its child waits. With 1,000 parents a second that live up to an hour, and a burst 100 hours later, a frame takes 0.6 s, since only its id says how long each one lived.
  - A parent and its child both repeat forever with gaps. A call takes a step for each repeat so far, even when none is alive. At once a second, that's 0.6 s at 1,000 hours, and with a third such generation, 5 s at 2 hours.
  - The parents' lives vary by as much as the gap in a child that repeats forever. Then every parent so far is looked at, which at 1,000 a second takes 0.6 s after an hour.
- **Will a child have thousands of separate bursts?** I assumed not, so those that are over or still to come each cost a little for every parent. Under a steady stream of parents, a frame took 10 ms with 100 of them, 0.9 s with 1,000 and 80 s with 10,000. The alternative is to index them by time.
- **Should `aim: :outward` alone send particles outward?** It doesn't, since `direction` defaults to a full turn, so half of a ring's particles fly inward. The alternative is a default of 0 for that aim, which would change existing effects.
- **Two dimensions or three?** The spec speaks of video editors and interfaces, so particles move in a plane.
- **Does a thinned parent still have children?** Yes. A budget only chooses what's shown, or else a larger one could lose particles that a smaller one had kept.
- **What are the births in a span that runs backward?** There are none. A caller who scrubs backward puts the earlier time first.

## What must always hold
1. A moment looks the same whatever I asked for before.
2. The births in two adjoining spans are exactly the births in the whole span, with none lost or counted twice.
3. A budget is never exceeded, and a larger one keeps every particle that a smaller one kept.
4. I see a particle from its birth until its death, and at no other time, always with the same identity and look.
5. A child emitter fires exactly when and where its parent dies.
6. A particle is where gravity and drag would have carried it, and none of its numbers is infinite or NaN.
7. Jumping to a late moment costs only what's going on then, and nothing for the time that was skipped.
8. Counting the births in a long span costs only what's going on at its two ends.

## Other rules
- Time starts at 0, and nothing is alive before it. A rate or a burst can't start earlier, so to open on smoke that's already rising, ask for a later time.
- Times are whole microseconds. A rate's first birth is at its start, and the others are rounded down.
- A particle with a life of 0 is never seen, but it counts as a birth and fires its children.
- A child emitter stays where its parent died, and has its own gravity, drag and priority. Its directions don't turn with the parent.
- With `aim: :outward`, a particle that's born exactly on the emitter's position takes the x axis as outward.
- Ids and random choices depend on the seed, and on the places of the emitter and its rate or burst in their lists. Adding to the end of one of those lists leaves the other particles as they were, and reordering one reshuffles them. Adding to `looks` changes which look each particle gets.
- Under a tight budget, a particle can come and go during its life, as others are born and die.
- Births at the same time are listed by id.
- A number in a description must be from -1e100 to 1e100, so that no position can overflow.
- Sizes and opacities are whatever their curves say, and aren't clamped.
