# bursts
Sparks, smoke and confetti that can be computed at any moment, without stepping through time.
