# Notes

## Open questions about the spec
- **What counts as "going on", in rule 7?** I took it to include each dead parent that the schedules and the ranges of lives can't rule out, though no particle of its may be alive. That can outnumber the particles in two ways. If a parent's life is anything from 0 to an hour and its child bursts 100 hours later, an hour's worth of parents must each be looked at, since only its id says how long each one lived. And if a parent and its child both repeat forever with gaps, a call takes a step for each repeat so far of the one that has repeated less, even at a moment when they all miss. An `until` on either ends that.
- **Two dimensions or three?** The spec speaks of video editors and interfaces, so particles move in a plane.
- **Does a thinned parent still have children?** Yes. A budget only chooses what's shown, or else a larger one could lose particles that a smaller one had kept.
- **What are the births in a span that runs backward?** There are none. A caller who scrubs backward puts the earlier time first.

## What must always hold
1. A moment looks the same whatever I asked for before.
2. The births in two adjoining spans are exactly the births in the whole span, with none lost or counted twice.
3. A budget is never exceeded, and a larger one keeps every particle that a smaller one kept.
4. I see a particle from its birth until its death, and at no other time, always with the same identity and look.
5. A child emitter fires exactly when and where its parent dies.
6. A particle is where gravity and drag would have carried it, and none of its numbers is infinite or NaN.
7. Jumping to a late moment costs only what's going on then, and nothing for the time that was skipped.

## Other rules
- Time starts at 0, and nothing is alive before it. A rate or a burst can't start earlier, so to open on smoke that's already rising, ask for a later time.
- Times are whole microseconds. A rate's first birth is at its start, and the others are rounded down.
- A particle with a life of 0 is never seen, but it counts as a birth and fires its children.
- A child emitter stays where its parent died, and has its own gravity, drag and priority. Its directions don't turn with the parent.
- With `aim: :outward`, a particle that's born exactly on the emitter's position takes the x axis as outward.
- Ids and random choices depend on the seed, and on the places of the emitter and its rate or burst in their lists. Adding to the end of a list leaves the other particles as they were, and reordering one reshuffles them.
- Under a tight budget, a particle can come and go during its life, as others are born and die.
- Births at the same time are listed by id.
- A number in a description must be from -1e100 to 1e100, so that no position can overflow.
- Sizes and opacities are whatever their curves say, and aren't clamped.
