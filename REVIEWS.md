# Reviews

## 2027-01-07, at 5a92185 (after shares of the budget)
**No bug found.**

### What I tried
All but the demo and the benchmark ran from a separate program that imports the package by `stet add`.
- **Answers.** 200 random effects of up to four generations, mixing trails, death children, paths with jumps, every shape and aim, drag, curves, extreme priorities and shares. A separate model, written in Python, agreed on all 10,497 births (time, parent, starting place and velocity), and on 1,400 frames and counts.
- **Budgets.** In those frames, every budget from 0 to just past the number alive, or to 210. Each was filled, kept every share and all that a smaller one kept, and gave the rest by priority and id.
- **Late moments.** 400 random effects with waits of up to 100 hours, inside the limits under Speed: a frame, a frame's births and a count, at 1,000 hours and at a century. The slowest call took 0.5 s, for 1.2 million particles.
- **Edges.** Both ends of Duration, a count too large for an Int, shares of -1, 101 and Int's ends, 101 shares of 1, NaN in a description, no emitters, 100,000 emitters, 1,000 generations, a look that can't be copied, and four tasks using one Effect.
- **The demo,** with odd times and budgets, and **the benchmark,** whose times match README.md's.

### For the owner to decide
These are all documented, and none gives a wrong answer. The first four can stall an editor with no warning, since `Effect.new` accepts them and a budget doesn't bound the time.
1. **Counting, where a parent has a range of lives and a trail,** as the demo's rockets do. With 100 parents a second that live 1 to 2 s, counting 30 days took 28 s. With an exact life it took 0.01 ms.
2. **A death child that never ends,** which is the default for a rate or a repeated burst. Three generations that each fire once a second took 0.7 s for an empty frame at 1 hour, and 13 s at 4 hours. A child rate of 30 a second, on 100 parents a second, took 0.8 s for a frame of 300 at 10 hours.
3. **Lives that vary by as much as a child's gap.** With 100 parents a second that live 1 to 61 s, and a child that fires each minute, a frame of 9,125 took 4.3 s at 100 hours.
4. **A long list of bursts in a child.** With 2,000 of them, on 100 parents a second, a frame of 200,100 took 4.2 s.
5. **A share can cost far more than double,** if the budget used to run out before that emitter's priority. Under 1,000 sparks and a budget of 300, giving a share to a million of smoke took a frame from 0.25 ms to 4.3 ms.
6. **A budget that isn't a Size panics.** That's a negative one, and also `Int.max_value()` meant as "no limit", which README.md didn't mention. Passing `none` works.

## 2027-01-07, at 053aa02 (a second look at the same code)
**No bug found.**

### What I tried
I looked where the review above didn't. All but the benchmark ran from separate programs that import the package.
- **Before and after shares.** 300 random effects with no shares gave the same frames, budgets, births and counts as at 20ea0c0, bit for bit. The benchmark's times were the same too, within noise.
- **Other builds.** Those 300 also gave the same bits when built as JavaScript. README.md's three examples print what it shows, and a program that imports the package passes `stet release`.
- **Changing one thing,** in 1,500 random effects of up to three generations. Delaying an effect by 1 µs, 1,000 hours or 30,000 years changed only the birth times. Adding to the end of each list of rates, bursts and children, or lengthening a parent's life, left the other particles and its trails as they were.
- **Motion,** against 900-digit arithmetic, with drag from 0 to 1e100 and ages from 1 µs to 1,000 years. The worst relative error was about 1e-12.
- **Ids and thinning.** There was no repeat in 10.9 million ids, from identical emitters over three generations and 304 adjacent or extreme seeds. The lowest 500 ids of 2 million were an even sample of look, life, place, direction, speed, scale and rotation, over 200 seeds.
- **Long counts.** 2,000 random effects inside the limits under Speed, some with waits of 77 hours, were counted over a century. Each count was the sum of its two parts, and the slowest took 20 ms.
- **Size.** Thinning about 100 million living particles to 1,000, with shares, took 0.6 s and 14 MB. A million looks and curve keys, 100,000 top bursts, 1,000 priorities, a parent that never dies and parents with a life of 0 each took under 3 ms a frame.
- **Refusals.** Infinity and -1.1e100, in each float field of a trail's death child, were refused with the right place.

### For the owner to decide
None of these breaks a rule. The first three follow from NOTES.md, but README.md doesn't warn of them.
1. **Two Effects with the same seed share ids.** Two bursts of 100, with different looks, lives and positions, had the same 100 ids. A caller who draws both and keys them by id would mix them up. Giving each Effect its own seed avoids it.
2. **Removing an emitter reshuffles those after it.** With the first of two removed, none of the second's 100 particles kept its id, so an editor's "delete layer" changes the later layers. Emptying its rates and bursts instead kept all 100.
3. **Particles blink under a tight budget.** In 20 s of the demo at 60 frames a second and a budget of 300, 866 of the 8,971 particles that were shown vanished and came back.
4. **A JavaScript build is about 20 times slower,** and README.md's times are native ones. A frame of 10,000 took 33 ms against 1.5 ms, which is too slow for 60 frames a second. I didn't try Wasm.
