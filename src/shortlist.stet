// A list of records in file order, at 12 bytes each. It holds those that may be in the sample, and
// in the end the sample itself.
import ./groups

// A record, and where the file has it, along with its line ending and perhaps some blank lines.
pub data Pick { record: Size, offset: Size, size: Size }

// A pick is its section's `base` plus its own entry.
data Section { base: Pick, first_place: Size }
data Entry { group: groups.Id, offset: u32, record: u16, size: u16 }

pub type Shortlist { sections: List<Section> = [], entries: List<Entry> = [] }

pub fn Shortlist.new() -> Shortlist { Shortlist {} }

pub fn Shortlist.size(self) -> Size { @entries.size }

pub inline fn Shortlist.push(edit self, group: groups.Id, pick: Pick) {
  if @sections.last() is some(section) and section.entry_for(group, pick) is some(entry) {
    @entries.push(entry)
  } else {
    @begin_section(group, pick)
  }
}

// Returns none if the pick is too far from the section's base.
inline fn Section.entry_for(self, group: groups.Id, pick: Pick) -> Entry? {
  Entry {
    group,
    offset: try u32.of(pick.offset - @base.offset),
    record: try u16.of(pick.record - @base.record),
    size: try u16.of(pick.size - @base.size),
  }
}

fn Shortlist.begin_section(edit self, group: groups.Id, pick: Pick) {
  size = u16.of(pick.size) else 0
  @sections.push(Section { base: Pick { ..pick, size: pick.size - size }, first_place: @size() })
  @entries.push(Entry { group, offset: 0, record: 0, size })
}

inline fn Section.pick(self, entry: Entry) -> Pick {
  Pick {
    record: @base.record + entry.record,
    offset: @base.offset + entry.offset,
    size: @base.size + entry.size,
  }
}

fn Shortlist.section_of(self, place: Size) -> Size {
  @sections.partition_point(section => section.first_place <= place) - 1
}

fn Shortlist.end_of(self, section: Size) -> Size {
  @sections.get(section + 1)?.first_place else @size()
}

// Returns the pick of a record that's on the list.
pub fn Shortlist.find(self, record: Size) -> Pick {
  at = @sections.partition_point(section => section.base.record <= record) - 1
  section = @sections[at]
  entries = @entries[section.first_place..@end_of(at)]
  pick =
    section.pick(entries[entries.partition_point(entry => section.pick(entry).record < record)])
  if pick.record != record { panic("the record is on the shortlist") }
  pick
}

// Visits each record's group and its number in the file, in order.
pub inline fn Shortlist.each_record(self, visit: fn(groups.Id, Size)) {
  for at, section in @sections {
    for entry in @entries[section.first_place..@end_of(at)] {
      visit(entry.group, section.base.record + entry.record)
    }
  }
}

// Visits the picks from one place up to another.
pub inline fn Shortlist.each(self, start: Size, end: Size, visit: fn(Pick)) {
  require start <= end <= @size()

  if start == end { return }
  for at in @section_of(start)..=@section_of(end - 1) {
    section = @sections[at]
    for entry in @entries[max(start, section.first_place)..min(end, @end_of(at))] {
      visit(section.pick(entry))
    }
  }
}

pub fn Shortlist.picks(self, start: Size, end: Size) -> List<Pick> {
  var picks = List<Pick>()
  picks.reserve_exact(end - start)
  @each(start, end, pick => picks.push(pick))
  picks
}

// Visits the records as `each_record` does, and drops those that `keep` refuses.
pub inline fn Shortlist.retain(edit self, keep: fn(groups.Id, Size) -> Bool) {
  var kept: Int = 0
  for at in 0..@sections.size {
    (section, end) = (@sections[at], @end_of(at))
    @sections[at].first_place = kept
    edit entries = @entries[..end]

    // Every entry is copied, because a branch here would be hard to predict.
    for place in section.first_place..end {
      entry = entries[place]
      entries[kept] = entry
      kept += Int(keep(entry.group, section.base.record + entry.record))
    }
  }

  @entries.truncate(kept)
}

// Gives each group the number that's at its old one.
pub fn Shortlist.renumber_groups(edit self, new_numbers: [groups.Id]) {
  for edit entry in @entries { entry.group = new_numbers[entry.group] }
}
