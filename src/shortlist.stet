// A list of records in file order, at 12 bytes each. It holds those that may be in the sample, and
// in the end the sample itself.
import ./groups

part proofs/shortlist

// A record, and where the file has it, along with its line ending and perhaps some blank lines.
pub data Pick { record: Size, offset: Size, size: Size }

// A record and its group.
pub data Member { group: groups.Id, pick: Pick }

// A pick is its section's `base` plus its own entry.
data Section { base: Pick, first_place: Size }
data Entry { group: groups.Id, offset: u32, record: u16, size: u16 }

// Claims describe it as the plain list `members`, and the packing is proved to agree with that.
pub type Shortlist {
  sections: List<Section> = [],
  entries: List<Entry> = [],
  pub readonly members: ProofOnly<List<Member>> = proof_only([]),
  pub readonly last_pushed: ProofOnly<Size> = proof_only(0),
}
  claim is_in_file_order(@members)
  claim every member in @members { member.pick.record <= @last_pushed }
  claim every section in @sections { section.base.record <= @last_pushed }
  claim are_packed(@members, @sections, @entries)

// This also rules out having a record twice.
pub spec fn is_in_file_order(members: [Member]) -> Bool {
  every j in 0..members.size {
    every i in 0..j { members[i].pick.record < members[j].pick.record }
  }
}

pub fn Shortlist.new() -> Shortlist {
  claim result.members.size == 0 and result.last_pushed == 0

  Shortlist {}
}

pub fn Shortlist.size(self) -> Size {
  claim result == @members.size

  @entries.size
}

pub inline fn Shortlist.push(edit self, group: groups.Id, pick: Pick) {
  proved require pick.record > @last_pushed
  claim @members == old @members + [Member { group, pick }] and @last_pushed == pick.record

  if @sections.last() is some(section) and section.entry_for(group, pick) is some(entry) {
    @entries.push(entry)
    (@members, @last_pushed) =
      (proof_only(@members + [Member { group, pick }]), proof_only(pick.record))
  } else {
    @begin_section(group, pick)
  }
}

// Returns none if the pick is too far from the section's base.
inline fn Section.entry_for(self, group: groups.Id, pick: Pick) -> Entry? {
  Entry {
    group,
    offset: try u32.of(pick.offset - @base.offset),
    record: try u16.of(pick.record - @base.record),
    size: try u16.of(pick.size - @base.size),
  }
}

fn Shortlist.begin_section(edit self, group: groups.Id, pick: Pick) {
  proved require pick.record > @last_pushed
  claim @members == old @members + [Member { group, pick }] and @last_pushed == pick.record

  size = u16.of(pick.size) else 0
  @sections.push(Section { base: Pick { ..pick, size: pick.size - size }, first_place: @size() })
  @entries.push(Entry { group, offset: 0, record: 0, size })
  (@members, @last_pushed) =
    (proof_only(@members + [Member { group, pick }]), proof_only(pick.record))
}

inline fn Section.member(self, entry: Entry) -> Member {
  pick = Pick {
    record: @base.record + entry.record,
    offset: @base.offset + entry.offset,
    size: @base.size + entry.size,
  }

  Member { group: entry.group, pick }
}

inline fn end_of(section: Size, sections: [Section], entries: [Entry]) -> Size {
  sections.get(section + 1)?.first_place else entries.size
}

// Returns the pick of a record that's on the list.
pub fn Shortlist.find(self, record: Size) -> Pick {
  proved require any member in @members { member.pick.record == record }
  claim never panics
  claim every member in @members {
    if member.pick.record == record { member.pick == result }
  }

  at = @sections.partition_point(section => section.base.record <= record) - 1
  section = @sections[at]
  entries = @entries[section.first_place..end_of(at, @sections, @entries)]
  place = entries.partition_point(entry => section.base.record + entry.record < record)
  section.member(entries[place]).pick
}

// Remembers the section that was read last, so that reading in order seldom takes a search.
pub type Cursor { section: Size }

pub fn Cursor.new() -> Cursor { Cursor { section: 0 } }

pub inline fn Shortlist.get(self, place: Size, edit cursor: Cursor) -> Member {
  require place < @size()
  claim result == @members[place]

  at = cursor.section
  if at >= @sections.size
      or not (@sections[at].first_place <= place < end_of(at, @sections, @entries)) {
    cursor.section = @sections.partition_point(section => section.first_place <= place) - 1
  }

  @sections[cursor.section].member(@entries[place])
}

pub fn Shortlist.picks(self, start: Size, end: Size) -> List<Pick> {
  require start <= end <= @size()
  claim result == @members[start..end].map(member => member.pick)

  var picks = List<Pick>(), cursor = Cursor()
  picks.reserve_exact(end - start)
  for place in start..end { picks.push(@get(place, edit cursor).pick) }

  picks
}

// Drops the records that `keep` refuses. It's given each one's group and its number in the file.
pub inline fn Shortlist.retain(edit self, keep: fn(groups.Id, Size) -> Bool) {
  claim @members == (old @members).filter(member => keep(member.group, member.pick.record))
  claim @last_pushed == old @last_pushed

  spec (before, sections, packed) = (@members, @sections, @entries)
  spec var left: List<Member> = []
  var kept: Int = 0
  for at in 0..@sections.size {
    // The sections so far, and the entries before `kept`, are a list of what's left of them.
    invariant kept == left.size and are_packed(left, @sections[..at], @entries[..kept])
    invariant at == sections.size
      or every member in left { member.pick.record < sections[at].base.record }

    (section, end) = (@sections[at], end_of(at, @sections, @entries))
    @sections[at].first_place = kept
    edit entries = @entries[..end]

    // Every entry is copied, because a branch here would be hard to predict.
    for place in section.first_place..end {
      invariant kept <= place
      invariant every later in place..packed.size { @entries[later] == packed[later] }
      invariant left == before[..place].filter(member => keep(member.group, member.pick.record))
      invariant kept == left.size and are_packed(left, @sections[..at + 1], @entries[..kept])
      invariant at + 1 == sections.size
        or every member in left { member.pick.record < sections[at + 1].base.record }

      entry = entries[place]
      entries[kept] = entry
      is_kept = keep(entry.group, section.base.record + entry.record)
      prove unpacks_to(section, entry, before[place])
      spec left = if is_kept { left + [before[place]] } else { left }
      kept += Int(is_kept)
    }
  }

  @entries.truncate(kept)
  @members = proof_only(left)
}

pub spec fn Member.renumbered(self, new_numbers: [groups.Id]) -> Member {
  Member { group: new_numbers.get(@group) else 0, pick: @pick }
}

// Gives each group the number that's at its old one.
pub fn Shortlist.renumber_groups(edit self, new_numbers: [groups.Id]) {
  claim @members == (old @members).map(member => member.renumbered(new_numbers))

  spec before = @entries
  for place, edit entry in @entries {
    invariant every done in 0..place {
      before[done].group < new_numbers.size
        and @entries[done] == Entry { ..before[done], group: new_numbers[before[done].group] }
    }

    entry.group = new_numbers[entry.group]
  }

  @members = proof_only(@members.map(member => member.renumbered(new_numbers)))
}
