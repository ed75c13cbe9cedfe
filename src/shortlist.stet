// A list of records in file order, at 12 bytes each. It holds those that may be in the sample, and
// in the end the sample itself.
import ./groups

// A record, and where the file has it, along with its line ending and perhaps some blank lines.
pub data Pick { record: Size, offset: Size, size: Size }

// A pick is its section's `base` plus its own entry.
data Section { base: Pick, first_place: Size }
data Entry { group: groups.Id, offset: u32, record: u16, size: u16 }

pub type Shortlist { sections: List<Section> = [], entries: List<Entry> = [] }

pub fn Shortlist.new() -> Shortlist { Shortlist {} }

pub fn Shortlist.size(self) -> Size { @entries.size }

pub inline fn Shortlist.push(edit self, group: groups.Id, pick: Pick) {
  if @sections.last() is some(section) and section.entry_for(group, pick) is some(entry) {
    @entries.push(entry)
  } else {
    @begin_section(group, pick)
  }
}

// Returns none if the pick is too far from the section's base.
inline fn Section.entry_for(self, group: groups.Id, pick: Pick) -> Entry? {
  Entry {
    group,
    offset: try u32.of(pick.offset - @base.offset),
    record: try u16.of(pick.record - @base.record),
    size: try u16.of(pick.size - @base.size),
  }
}

fn Shortlist.begin_section(edit self, group: groups.Id, pick: Pick) {
  size = u16.of(pick.size) else 0
  @sections.push(Section { base: Pick { ..pick, size: pick.size - size }, first_place: @size() })
  @entries.push(Entry { group, offset: 0, record: 0, size })
}

inline fn Section.pick(self, entry: Entry) -> Pick {
  Pick {
    record: @base.record + entry.record,
    offset: @base.offset + entry.offset,
    size: @base.size + entry.size,
  }
}

fn Shortlist.section_of(self, place: Size) -> Size {
  @sections.partition_point(section => section.first_place <= place) - 1
}

fn Shortlist.end_of(self, section: Size) -> Size {
  @sections.get(section + 1)?.first_place else @size()
}

pub fn Shortlist.pick(self, place: Size) -> Pick {
  require place < @size()

  @sections[@section_of(place)].pick(@entries[place])
}

// Visits the picks from one place up to another.
pub inline fn Shortlist.each(self, start: Size, end: Size, visit: fn(Pick)) {
  require start <= end <= @size()

  if start == end { return }
  for at in @section_of(start)..=@section_of(end - 1) {
    section = @sections[at]
    for entry in @entries[max(start, section.first_place)..min(end, @end_of(at))] {
      visit(section.pick(entry))
    }
  }
}

pub fn Shortlist.picks(self, start: Size, end: Size) -> List<Pick> {
  var picks = List<Pick>()
  picks.reserve_exact(end - start)
  @each(start, end, pick => picks.push(pick))
  picks
}

// Passes `keep` each record's group and its number in the file, in order, and drops those that it
// refuses.
pub inline fn Shortlist.retain(edit self, keep: fn(groups.Id, Size) -> Bool) {
  var kept: Size = 0
  for at in 0..@sections.size {
    (section, end) = (@sections[at], @end_of(at))
    @sections[at].first_place = kept

    // Every entry is copied, because a branch here would be hard to predict.
    for place in section.first_place..end {
      entry = @entries[place]
      @entries[kept] = entry
      kept += Int(keep(entry.group, section.base.record + entry.record))
    }
  }

  @entries.truncate(kept)
}

// Gives each group the number that's at its old one.
pub fn Shortlist.renumber_groups(edit self, new_numbers: [groups.Id]) {
  for edit entry in @entries { entry.group = new_numbers[entry.group] }
}

// Gives back the memory of the records that have been dropped.
pub fn Shortlist.shrink(edit self) { @entries.shrink_to_fit() }
