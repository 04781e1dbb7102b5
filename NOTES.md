# Notes

## Open questions about the spec
- **Two dimensions or three?** The spec speaks of video editors and interfaces, so particles move in a plane.
- **Does a thinned parent still have children?** Yes. A budget only chooses what's shown, or else a larger one could lose particles that a smaller one had kept.
- **What are the births in a span that runs backward?** There are none. A caller who scrubs backward puts the earlier time first.

## What must always hold
1. A moment looks the same whatever I asked for before.
2. The births in two adjoining spans are exactly the births in the whole span, with none lost or counted twice.
3. A budget is never exceeded, and a larger one keeps every particle that a smaller one kept.
4. I see a particle from its birth until its death, and at no other time, always with the same identity and look.
5. A child emitter fires exactly when and where its parent dies.
6. A particle is where gravity and drag would have carried it, and none of its numbers is infinite or NaN.
7. Jumping to a late moment doesn't cost more for the time that was skipped.
