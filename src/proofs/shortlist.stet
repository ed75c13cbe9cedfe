// How a Shortlist's sections and entries hold its members.
part of shortlist

spec fn are_packed(members: [Member], sections: [Section], entries: [Entry]) -> Bool {
  entries.size == members.size
    and (if sections.size == 0 { entries.size == 0 } else { sections[0].first_place == 0 })
    and (every section in sections { section.first_place <= entries.size })
    and (every j in 0..sections.size {
      every i in 0..j {
        sections[i].first_place <= sections[j].first_place
          and sections[i].base.record < sections[j].base.record
      }
    })
    and (every at in 0..sections.size {
      every place in 0..members.size {
        (sections[at].first_place <= place)
          == (sections[at].base.record <= members[place].pick.record)
      }
    })
    and every at in 0..sections.size {
      every place in sections[at].first_place..first_place_of(at + 1, sections, entries) {
        unpacks_to(sections[at], entries[place], members[place])
      }
    }
}

spec fn first_place_of(at: Int, sections: [Section], entries: [Entry]) -> Int {
  if 0 <= at < sections.size { sections[at].first_place } else { entries.size }
}

spec fn unpacks_to(section: Section, entry: Entry, member: Member) -> Bool {
  member.group == entry.group
    and member.pick.record == section.base.record + entry.record
    and member.pick.offset == section.base.offset + entry.offset
    and member.pick.size == section.base.size + entry.size
}
