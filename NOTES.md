# Notes

## Open questions about the spec
None.

## What must always hold
1. A moment looks the same whatever I asked for before.
2. The births in two adjoining spans are exactly the births in the whole span, with none lost or counted twice.
3. A budget is never exceeded, and a larger one keeps every particle that a smaller one kept. Each emitter shows at least its share of it, rounded down, or all of its living particles if it has fewer. An effect with no shares pays nothing for them, and its budget keeps the start of its list.
4. I see a particle from its birth until its death, and at no other time, always with the same identity and look.
5. A death child fires exactly when and where its parent dies. A trail particle is born only while its parent lives, and starts from exactly where that parent is then.
6. A particle is where gravity and drag would have carried it, and none of its numbers is infinite or NaN.
7. Jumping to a late moment costs only what's going on then, and counting a long span's births costs only what's going on at its two ends. They cost nothing for the time that was skipped, for trails that are over, or for the spent part of a long one, and a long path is about as fast as a short one. These are the limits, and no effect is refused for them:
   - A parent that the schedules and the ranges of lives can't rule out is looked at, even if it's long dead, since only its id says how long it lived. Each of its trails looks at it too, even one that's over. So a wide range of lives costs more. If they vary by as much as the gap in a child that repeats forever, every parent so far is looked at.
   - If a parent and its death child both repeat forever with gaps, a call takes a step for each repeat so far. With a third such generation, that grows with the square of the time.
   - Each of a child's rates and bursts costs a little for every parent, even if it's over or still to come.
   - A count may look at each parent whose drawn life changes how long its trail is.

## Other rules
Time
- Time starts at 0, and nothing is alive before it. A rate or a burst can't start earlier, so to open on smoke that's already rising, ask for a later time.
- Times are whole microseconds. A rate's first birth is at its start, and the others are rounded down.
- A span that runs backward has no births. A caller who scrubs backward puts the earlier time first.
- A particle with a life of 0 is never seen and leaves no trail, but it counts as a birth and fires its death children.

Motion
- A particle starts where its emitter is at its birth, and doesn't follow it afterward.
- A child's times count from its parent's death, or for a trail from its parent's birth, and its position counts from its parent's. It has its own gravity, drag and priority, and its directions turn with the parent only under `aim: :forward`.
- At a path's key, the velocity is that of the stretch that begins there. A jump adds no velocity, and the last of its keys holds at that instant.
- A top emitter can inherit velocity too, from its path. `aim: :forward` follows the emitter's velocity however small that is, and however little of it is inherited.
- Direction 0 is the x axis where an aim has nothing to go by: a velocity of exactly zero under `:forward`, or a birth exactly where the emitter is under `:outward`.
- Sizes and opacities are whatever their curves say, and aren't clamped.

Ids
- Like an emitter, a rate or a burst is reshuffled when its place in its list changes. Adding to the end of any of those lists leaves the other particles as they were. A trail and a death child don't share ids.
- Adding to `looks` changes which look each particle gets, and nothing else. Changing a path changes no id or random choice, and lengthening a parent's life only adds to its trail.

Budgets
- A budget only chooses what's shown, so a thinned parent still has its trails and death children.
- Whether a share is rounded up or down depends on the budget and on all of the effect's shares, and never on the seed or the time. So a small share of a small budget may be no particles.

Refusals
- A number in a description must be from -1e100 to 1e100, so that no position can overflow. A range can't end before it starts, even a range of directions. A path's times can't be negative or out of order.
- Shares are added up in the order of the description: an emitter, then its death children, and then its trails. The first that takes the total over 100 is the one that's refused. An emitter that never makes a particle counts too.
