# Notes

## Open questions about the spec
None.

## What must always hold
1. A moment looks the same whatever I asked for before.
2. The births in two adjoining spans are exactly the births in the whole span, with none lost or counted twice.
3. A budget is never exceeded, and a larger one keeps every particle that a smaller one kept.
4. I see a particle from its birth until its death, and at no other time, always with the same identity and look.
5. A death child fires exactly when and where its parent dies.
6. A particle is where gravity and drag would have carried it, and none of its numbers is infinite or NaN.
7. Jumping to a late moment costs only what's going on then. It costs nothing for the time that was skipped, for trails that are over, or for the spent part of a long one, and a long path is about as fast as a short one. These are the limits, and no effect is refused for them:
   - A parent that the schedules and the ranges of lives can't rule out is looked at, even if it's long dead, since only its id says how long it lived. Each of its trails looks at it too, even one that's over. So a wide range of lives costs more. If they vary by as much as the gap in a child that repeats forever, every parent so far is looked at.
   - If a parent and its death child both repeat forever with gaps, a call takes a step for each repeat so far. With a third such generation, that grows with the square of the time.
   - Each of a child's rates and bursts costs a little for every parent, even if it's over or still to come.
8. Counting the births in a long span costs only what's going on at its two ends. It has rule 7's limits, and one more: it may look at each parent whose drawn life changes how long its trail is.
9. A trail particle is born only while its parent lives, and starts from exactly where that parent is then.
10. An emitter shows at least its share of the budget, rounded down, or all of its living particles if it has fewer.
11. An effect with no shares pays nothing for them: a budget keeps the start of its list, as fast as before there were shares.

## Other rules
- Particles move in a plane.
- Time starts at 0, and nothing is alive before it. A rate or a burst can't start earlier, so to open on smoke that's already rising, ask for a later time.
- Times are whole microseconds. A rate's first birth is at its start, and the others are rounded down.
- A span that runs backward has no births. A caller who scrubs backward puts the earlier time first.
- A particle with a life of 0 is never seen and leaves no trail, but it counts as a birth and fires its death children.
- A death child counts its position from where its parent died. It and a trail each have their own gravity, drag and priority, and their directions turn with the parent only under `aim: :forward`.
- A trail's times count from its parent's birth, and a path's count as its emitter's rates do.
- A path rests at its first key before that key's time, and at its last from that key's time on. Keys with equal times make a jump, which adds no velocity, and the last of them holds at that instant. At a key, the velocity is that of the stretch that begins there.
- A particle starts where its emitter is at its birth, and doesn't follow it afterward.
- An emitter's velocity is its path's plus its parent's, which is the current one for a trail and the last one for a death child. `inherit_velocity` is a share of that sum, for top emitters too.
- With `aim: :forward`, direction 0 is along the emitter's velocity, whatever share is inherited. Any velocity counts, however small, and one of exactly zero gives the x axis.
- With `aim: :outward`, a particle that's born exactly where the emitter is takes the x axis as outward.
- `direction` defaults to a full turn under every aim, so `aim: :outward` alone sends half of a ring's particles inward.
- Ids and random choices depend on the seed, and on the places of the emitter and its rate or burst in their lists. Adding to the end of one of those lists leaves the other particles as they were, and reordering one reshuffles them. Adding to `looks` changes which look each particle gets.
- A trail and a death child don't share ids. Changing a path changes no id or random choice, and lengthening a parent's life only adds to its trail.
- A budget only chooses what's shown, so a thinned parent still has its trails and death children.
- A share that isn't a whole number of particles is rounded up or down, in such a way that rule 3 holds. Which way depends on the budget and on all of the effect's shares, and never on the seed or the time. So a small share of a small budget may be no particles.
- Shares are added up in the order of the description: an emitter, then its death children, and then its trails. The first that takes the total over 100 is the one that's refused. An emitter that never makes a particle counts too.
- Under a tight budget, a particle can come and go during its life, as others are born and die.
- Births at the same time are listed by id.
- A number in a description must be from -1e100 to 1e100, so that no position can overflow. A path's times can't be negative or out of order.
- Sizes and opacities are whatever their curves say, and aren't clamped.
