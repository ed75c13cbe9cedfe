// Says what each row stands for: how many records its group has, and how many of them are sampled.
import ./draw { Drawn }
import ./groups { Id }
import ./shortlist { Cursor }

pub data Weight { group_records: Size, group_sample: Size }

// The reserves' groups are kept here, so that a run without --minimum spends no memory on them.
pub type Weights { pub readonly drawn: read Drawn, reserve_groups: List<Id> }
  claim @reserve_groups.size == @drawn.reserves.size
  claim every at, group in @reserve_groups {
    group < @drawn.demands.size
      and group == @drawn.population.group_of(@drawn.reserves[at].pick.record)
  }

pub fn Weights.new(drawn: Drawn) -> Weights {
  var reserve_groups = List<Id>()
  for group, demand in drawn.demands {
    invariant reserve_groups.size == drawn.demands[..group].sum(earlier => earlier.reserves)

    reserve_groups.grow_by(demand.reserves, Id(group))
  }

  Weights { drawn, reserve_groups }
}

pub fn Weights.of_sampled(self, place: Size, edit cursor: Cursor) -> Weight {
  claim is_true_of(@drawn.sample.members[place].pick.record, result, @drawn)

  @of_group(@drawn.sample.get(place, edit cursor).group)
}

pub fn Weights.of_reserve(self, place: Size) -> Weight {
  claim is_true_of(@drawn.reserves[place].pick.record, result, @drawn)

  @of_group(@reserve_groups[place])
}

fn Weights.of_group(self, group: Id) -> Weight {
  demand = @drawn.demands[group]
  Weight { group_records: demand.size, group_sample: demand.quota }
}

// Whether counting the record's group in the file, and in the sample, gives these numbers.
spec fn is_true_of(record: Int, weight: Weight, drawn: Drawn) -> Bool {
  group = drawn.population.group_of(record)
  weight.group_records == drawn.population.size_of(group)
    and weight.group_sample == drawn.sample.members.count(member => member.group == group)
}
