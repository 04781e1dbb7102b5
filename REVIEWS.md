# Reviews

## 2027-01-07, at 5a92185 (after shares of the budget)
**No bug found.**

### What I tried
All but the demo and the benchmark ran from a separate program that imports the package by `stet add`.
- **Answers.** 200 random effects of up to four generations, mixing trails, death children, paths with jumps, every shape and aim, drag, curves, extreme priorities and shares. A separate model, written in Python, agreed on all 10,497 births (time, parent, starting place and velocity), and on 1,400 frames and counts.
- **Budgets.** In those frames, every budget from 0 to just past the number alive, or to 210. Each was filled, kept every share and all that a smaller one kept, and gave the rest by priority and id.
- **Late moments.** 400 random effects with waits of up to 100 hours, inside the limits under Speed: a frame, a frame's births and a count, at 1,000 hours and at a century. The slowest call took 0.5 s, for 1.2 million particles.
- **Edges.** Both ends of Duration, a count too large for an Int, shares of -1, 101 and Int's ends, 101 shares of 1, NaN in a description, no emitters, 100,000 emitters, 1,000 generations, a look that can't be copied, and four tasks using one Effect.
- **The demo,** with odd times and budgets, and **the benchmark,** whose times match README.md's.

### For the owner to decide
These are all documented, and none gives a wrong answer. The first four can stall an editor with no warning, since `Effect.new` accepts them and a budget doesn't bound the time.
1. **Counting, where a parent has a range of lives and a trail,** as the demo's rockets do. With 100 parents a second that live 1 to 2 s, counting 30 days took 28 s. With an exact life it took 0.01 ms.
2. **A death child that never ends,** which is the default for a rate or a repeated burst. Three generations that each fire once a second took 0.7 s for an empty frame at 1 hour, and 13 s at 4 hours. A child rate of 30 a second, on 100 parents a second, took 0.8 s for a frame of 300 at 10 hours.
3. **Lives that vary by as much as a child's gap.** With 100 parents a second that live 1 to 61 s, and a child that fires each minute, a frame of 9,125 took 4.3 s at 100 hours.
4. **A long list of bursts in a child.** With 2,000 of them, on 100 parents a second, a frame of 200,100 took 4.2 s.
5. **A share can cost far more than double,** if the budget used to run out before that emitter's priority. Under 1,000 sparks and a budget of 300, giving a share to a million of smoke took a frame from 0.25 ms to 4.3 ms.
6. **A budget that isn't a Size panics.** That's a negative one, and also `Int.max_value()` meant as "no limit", which README.md didn't mention. Passing `none` works.
