// Says which ancestors a search has to look at, before it makes any of them.
part of bursts

// A layer, and the span in which its births matter.
type Generation { layer: Size, span: Span }

// Works back from a layer's births to those of its ancestors that could have led to them, and lists
// the oldest generation first. Returns none if it finds that there can't be any.
fn Effect.lineage(self, layer: Size, span: Span) -> List<Generation>? {
  require layer < @layers.size
  claim terminates
  claim if result is some(lineage) {
    @is_lineage(lineage) and @layers[lineage[0].layer].parent is none
  }

  claim every seed: Int {
    wanted = born_during(@history(seed, layer), span.from, span.to)
    if result is some(lineage) {
      identical(@found_along(seed, lineage), wanted)
    } else {
      wanted.size == 0
    }
  }

  var lineage: List<Generation> = [Generation { layer, span }]
  loop {
    invariant @is_lineage(lineage)
    invariant every seed: Int {
      identical(@found_along(seed, lineage), born_during(@history(seed, layer), span.from, span.to))
    }

    decreases lineage[0].layer

    child = lineage[0]
    active = @layers[child.layer].active
    if child.span.is_empty() or active.is_empty() {
      prove every seed: Int { @found_along(seed, lineage).size == 0 } by {
        if active.is_empty() { @idle_layer_has_no_history(seed, child.layer) }
        @no_births_no_descendants(lineage, child.wanted(@history(seed, child.layer)))
      }

      return none
    }

    index = @layers[child.layer].parent else return lineage
    delay = @layers[child.layer].role.delay(@layers[index].emitter.life)
    parent = Generation { layer: index, span: births_of_parents(child.span, delay, active) }
    spec shorter = lineage
    lineage.insert(0, parent)
    prove every seed: Int {
      identical(@found_along(seed, lineage), @found_along(seed, shorter))
    } by {
      @history_is_allowed(seed, index)
      @wanted_parents_suffice(parent, child, @history(seed, index))
    }
  }
}

// Returns the span in which a parent must have been born, to have a child that's born in `span`.
// `delay` is from the parent's birth until the child layer fires, and `active` is that layer's.
fn births_of_parents(span: Span, delay: Range<Duration>, active: Span) -> Span {
  claim every parent: Birth {
    every fired in parent.time + delay.low.micros()..=parent.time + delay.high.micros() {
      every elapsed in active.from..active.to {
        if span.from <= fired + elapsed < span.to { result.from <= parent.time < result.to }
      }
    }
  }

  Span.new(
    span.from - delay.high.micros() - (active.to - 1),
    span.to - delay.low.micros() - active.from,
  )
}
