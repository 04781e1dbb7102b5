// The spec's promises about several calls, for any effect, seed and times.
part of bursts

pub proof fn Effect.counts_add_up(self, seed: Int, from: Duration, middle: Duration, to: Duration) {
  require from <= middle <= to
  claim if @count_births(seed, from, middle) returns early
      and @count_births(seed, middle, to) returns late
      and @count_births(seed, from, to) returns whole {
    early + late == whole
  }

  spans_share_births(@all_births(seed), from.micros(), middle.micros(), to.micros())
}

proof fn spans_share_births(births: [Birth], from: Int, middle: Int, to: Int) {
  require from <= middle <= to
  claim born_during(births, from, middle).size + born_during(births, middle, to).size
    == born_during(births, from, to).size
}
