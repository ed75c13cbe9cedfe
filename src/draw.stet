// The second pass, which sieves each group's records, and is repeated if a cutoff misses.
import cores
import ./block { Block }
import ./census { Census, Extent }
import ./groups
import ./numbers
import ./plan { Stratum }
import ./shortlist { Pick, Shortlist }
import ./sieve { Candidate, Cutoffs, Margin }
import ./source { Source }

// How many extents a core takes at a time.
const extents_per_job = 64

pub data Reserve { pick: Pick, rank: Size }

pub data Drawn {
  sample: Shortlist,        // in file order
  reserves: List<Reserve>,  // by group, and then by rank
  effort: Effort,
}

// How many passes the sieve made, and how many records the last one accepted and kept waiting.
pub data Effort { passes: Size, accepted: Size, waiting: Size }

pub fn draw(input: Source, counted: Census, strata: [Stratum], seed: u64, margin: Margin) -> Drawn {
  tested claim if succeeds {
    result.sample.size() == strata.sum(stratum => stratum.demand.quota)
  }

  var margins = List.filled(strata.size, margin), passes: Size = 0
  loop {
    passes += 1
    sieves = Sieves(counted, strata, margins, seed)
    var kept = sieves.read_shortlist(input, counted)
    var sifted = sieves.sift(edit kept)
    effort = Effort {
      passes,
      accepted: sifted.accepted_counts.sum(),
      waiting: sifted.waiting.sum(list => list.size),
    }

    var reserves = List<Reserve>(), has_missed = false
    for at, stratum in strata {
      accepted = sifted.accepted_counts[stratum.id]
      selection = stratum.demand.select(accepted, sifted.waiting[stratum.id].take()) else {
        // Every record was on the waiting list, so the group has shrunk since it was counted.
        if stratum.demand.cutoffs(margins[at]) == sieve.widest { fail input.changed() }
        margins[at] = sieve.wider(margins[at])
        has_missed = true
        continue
      }

      for candidate in selection.promoted { sifted.is_chosen[candidate.place] = true }
      for place, candidate in selection.reserves {
        reserves.push(Reserve { pick: kept.pick(candidate.place), rank: place + 1 })
      }
    }

    if not has_missed {
      sample = only_chosen(kept, sifted.is_chosen)
      if sample.size() != strata.sum(stratum => stratum.demand.quota) {
        panic("every accepted record belongs to one of the strata")
      }

      return Drawn { sample, reserves, effort }
    }
  }
}

fn only_chosen(take kept: Shortlist, is_chosen: [Bool]) -> Shortlist {
  var place: Size = 0
  kept.retain((_, _) => {
    place += 1
    is_chosen[place - 1]
  })

  kept.shrink()
  kept
}

// The cutoffs for one pass.
data Sieves {
  seed: u64,
  cutoffs: List<Cutoffs>,  // by Id
  skip_above: u64,         // the highest of any group
}

fn Sieves.new(counted: Census, strata: [Stratum], margins: [Margin], seed: u64) -> Sieves {
  var cutoffs = List.filled(counted.groups.id_limit(), sieve.widest), skip_above = u64(0)
  for at, stratum in strata {
    cutoffs[stratum.id] = stratum.demand.cutoffs(margins[at])
    skip_above = max(skip_above, cutoffs[stratum.id].skip_above)
  }

  Sieves { seed, cutoffs, skip_above }
}

// The verdicts on the records that weren't skipped.
data Sifted {
  is_chosen: List<Bool>,           // by place on the shortlist
  accepted_counts: List<Size>,     // by Id
  waiting: List<List<Candidate>>,  // by Id
}

// Drops the records that are skipped, and sorts the rest into the accepted and the waiting.
fn Sieves.sift(self, edit kept: Shortlist) -> Sifted {
  ids = @cutoffs.size
  var sifted = Sifted {
    is_chosen: [],
    accepted_counts: List.filled(ids, 0),
    waiting: List.filled(ids, []),
  }

  kept.retain((id, record) => {
    number = numbers.of_record(@seed, record)
    verdict = @cutoffs[id].verdict(number)
    match verdict {
      :accept => sifted.accepted_counts[id] += 1
      :wait => sifted.waiting[id].push(Candidate { number, place: sifted.is_chosen.size })
      :skip => return false
    }

    sifted.is_chosen.push(verdict is :accept)
    true
  })

  sifted
}

fn Sieves.read_shortlist(self, input: Source, counted: Census) -> Shortlist {
  cores.fold(
    counted.extents.chunks(extents_per_job).list(),
    :in_order,
    Shortlist(),
    extents => @read_extents(input, counted, extents),
    (edit all, take kept) => {
      for (id, pick) in kept { all.push(id, pick) }
    },
  )
}

fn Sieves.read_extents(
  self,
  input: Source,
  counted: Census,
  extents: [Extent],
) -> List<(groups.Id, Pick)> {
  var kept = List<(groups.Id, Pick)>(), rows = Block(counted.layout), low = List<Size>()
  for extent in extents {
    // A number doesn't depend on its record's text, so most records are skipped before their groups
    // are known, and an extent that has no others isn't read.
    low.clear()
    for at in 0..extent.records {
      if numbers.of_record(@seed, extent.records_before + at + 1) <= @skip_above { low.push(at) }
    }

    if low.is_empty() { continue }
    input.load(extent.offset, extent.size, edit rows)
    if rows.records != extent.records { fail input.changed() }

    for at in low {
      id = counted.groups.find(rows, at, counted.columns) else fail input.changed()
      span = rows.record(at)
      pick = Pick {
        record: extent.records_before + at + 1,
        offset: extent.offset + span.start,
        size: span.end - span.start,
      }

      number = numbers.of_record(@seed, pick.record)
      if @cutoffs[id].verdict(number) is not :skip { kept.push((id, pick)) }
    }
  }

  kept
}
