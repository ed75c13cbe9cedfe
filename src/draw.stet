// The second pass, which sieves each group's records, and is repeated if a cutoff misses.
import cores
import ./block { Block }
import ./census { Census, Extent }
import ./groups
import ./numbers
import ./plan { Stratum }
import ./sieve { Candidate, Cutoffs, Margin, Pick }
import ./source { Source }

// How many extents a core takes at a time.
const extents_per_job = 64

pub data Reserve { pick: Pick, rank: Size }

pub data Drawn {
  sample: List<Pick>,       // in file order
  reserves: List<Reserve>,  // by group, and then by rank
  effort: Effort,
}

// How many passes the sieve made, and how many records the last one accepted and kept waiting.
pub data Effort { passes: Size, accepted: Size, waiting: Size }

pub fn draw(input: Source, counted: Census, strata: [Stratum], seed: u64, margin: Margin) -> Drawn {
  claim if succeeds {
    result.sample.size == strata.sum(stratum => stratum.demand.quota)
  }

  var margins = List.filled(strata.size, margin), passes: Size = 0
  loop {
    passes += 1
    var sifted = Sieves(counted, strata, margins, seed).sift_file(input, counted)
    effort = Effort {
      passes,
      accepted: sifted.accepted.size,
      waiting: sifted.waiting.sum(list => list.size),
    }

    var promoted = List<Pick>(), reserves = List<Reserve>(), has_missed = false
    for at, stratum in strata {
      accepted = sifted.accepted_counts[stratum.id]
      selection = stratum.demand.select(accepted, sifted.waiting[stratum.id].take()) else {
        // Every record was on the waiting list, so the group has shrunk since it was counted.
        if stratum.demand.cutoffs(margins[at]) == sieve.widest { fail input.changed() }
        margins[at] = sieve.wider(margins[at])
        has_missed = true
        continue
      }

      for candidate in selection.promoted { promoted.push(candidate.pick) }
      for place, candidate in selection.reserves {
        reserves.push(Reserve { pick: candidate.pick, rank: place + 1 })
      }
    }

    if not has_missed {
      promoted.sort_by_int(pick => pick.record)
      sample = merged(take sifted.accepted, promoted)
      if sample.size != strata.sum(stratum => stratum.demand.quota) {
        panic("every accepted record belongs to one of the strata")
      }

      return Drawn { sample, reserves, effort }
    }
  }
}

// Merges two lists that are in file order, in the first one's memory.
fn merged(take picks: List<Pick>, others: [Pick]) -> List<Pick> {
  var unmoved = picks.size
  picks.extend(others)
  for at, other in reverse others {
    while unmoved > 0 and picks[unmoved - 1].record > other.record {
      picks[unmoved + at] = picks[unmoved - 1]
      unmoved -= 1
    }

    picks[unmoved + at] = other
  }

  picks
}

// The cutoffs for one pass.
data Sieves {
  seed: u64,
  cutoffs: List<Cutoffs>,  // by Id
  skip_above: u64,         // the highest of any group
}

fn Sieves.new(counted: Census, strata: [Stratum], margins: [Margin], seed: u64) -> Sieves {
  var cutoffs = List.filled(counted.groups.id_limit(), sieve.widest), skip_above = u64(0)
  for at, stratum in strata {
    cutoffs[stratum.id] = stratum.demand.cutoffs(margins[at])
    skip_above = max(skip_above, cutoffs[stratum.id].skip_above)
  }

  Sieves { seed, cutoffs, skip_above }
}

// What a pass keeps.
data Sifted {
  accepted: List<Pick>,            // in file order
  accepted_counts: List<Size>,     // by Id
  waiting: List<List<Candidate>>,  // by Id
}

// What one job keeps, with each record's group.
data Kept { accepted: List<(groups.Id, Pick)> = [], waiting: List<(groups.Id, Candidate)> = [] }

fn Sieves.sift_file(self, input: Source, counted: Census) -> Sifted {
  ids = @cutoffs.size
  cores.fold(
    counted.extents.chunks(extents_per_job).list(),
    :in_order,
    Sifted { accepted: [], accepted_counts: List.filled(ids, 0), waiting: List.filled(ids, []) },
    extents => @sift_extents(input, counted, extents),
    (edit sifted, take kept) => {
      for (id, pick) in kept.accepted {
        sifted.accepted.push(pick)
        sifted.accepted_counts[id] += 1
      }

      for (id, candidate) in kept.waiting { sifted.waiting[id].push(candidate) }
    },
  )
}

fn Sieves.sift_extents(self, input: Source, counted: Census, extents: [Extent]) -> Kept {
  var kept = Kept {}, rows = Block(counted.layout), low = List<Size>()
  for extent in extents {
    // A number doesn't depend on its record's text, so most records are skipped before their groups
    // are known, and an extent that has no others isn't read.
    low.clear()
    for at in 0..extent.records {
      if numbers.of_record(@seed, extent.records_before + at + 1) <= @skip_above { low.push(at) }
    }

    if low.is_empty() { continue }
    input.load(extent.offset, extent.size, edit rows)
    if rows.records != extent.records { fail input.changed() }

    for at in low {
      id = counted.groups.find(rows, at, counted.columns) else fail input.changed()
      span = rows.record(at)
      pick = Pick {
        record: extent.records_before + at + 1,
        offset: extent.offset + span.start,
        size: span.end - span.start,
      }

      number = numbers.of_record(@seed, pick.record)
      match @cutoffs[id].verdict(number) {
        :accept => kept.accepted.push((id, pick))
        :wait => kept.waiting.push((id, Candidate { number, pick }))
        :skip => {}
      }
    }
  }

  kept
}
