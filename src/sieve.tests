import ./numbers

fn candidates_of(seed: u64, size: Size) -> List<Candidate> {
  List.filled_by(size, at => Candidate { number: numbers.of_record(seed, at + 1), record: at + 1 })
}

data Sifted { accepted: List<Candidate>, waiting: List<Candidate> }

fn sift(group: [Candidate], cutoffs: Cutoffs) -> Sifted {
  Sifted {
    accepted: group.filter(each => cutoffs.verdict(each.number) == :accept),
    waiting: group.filter(each => cutoffs.verdict(each.number) == :wait),
  }
}

test "widening the cutoffs until they hit gives what a full sort does" (
  seed: u64,
  size: u8,
  pick: u8,
  reserves: u8,
) {
  demand = Demand(size, Int(pick) % (Int(size) + 1), reserves)
  group = candidates_of(seed, size)
  ranked = group.sorted_by(each => each.number)

  var margin: Margin = 0
  loop {
    sifted = sift(group, demand.cutoffs(margin))
    if demand.select(sifted.accepted.size, sifted.waiting) is some(selection) {
      sample = sifted.accepted.sorted_by(each => each.number) + selection.promoted
      expect sample == ranked[..demand.quota]
      expect selection.reserves == ranked[demand.quota..demand.quota + demand.reserves]
      return
    }

    margin = wider(margin)
  }
}

test "either cutoff can miss" {
  demand = Demand(10, 3, 1)
  expect demand.select(4, candidates_of(1, 6)) is none
  expect demand.select(2, candidates_of(1, 1)) is none
  expect demand.select(2, candidates_of(1, 2)) is not none
  expect demand.select(3, candidates_of(1, 1)) is not none
}

test "most of a large sample is accepted at once, and few records wait" {
  demand = Demand(100_000, 20_000, 3)
  sifted = sift(candidates_of(7, demand.size), demand.cutoffs(5))
  expect 19_000 < sifted.accepted.size <= 20_000
  expect sifted.waiting.size < 1600
  expect demand.select(sifted.accepted.size, sifted.waiting) is not none
}

test "reserves are limited to what's left of a group that's in the sample" {
  expect Demand(10, 3, 2).reserves == 2
  expect Demand(10, 9, 2).reserves == 1
  expect Demand(10, 0, 2).reserves == 0
}

expect Demand(1 << 56, 1, 0).cutoffs(1 << 28) == widest
expect Demand(1 << 56, 1 << 56, 0).cutoffs(1 << 28) == widest
