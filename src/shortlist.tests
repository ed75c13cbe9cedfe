// These lie on both sides of the most that each field of an entry can hold.
table Step | size: Size {
  least    | 1
  small    | 85
  most_16  | (1 << 16) - 1
  over_16  | 1 << 16
  most_32  | (1 << 32) - 1
  over_32  | 1 << 32
}

data Item { group: u32, records: Step, bytes: Step, size: Step, is_kept: Bool }

test "it behaves as a plain list of picks does" (first: List<Item>, second: List<Item>, cut: u8) {
  var list = Shortlist(), plain = List<(Item, Pick)>()
  var last = Pick { record: 0, offset: 0, size: 0 }
  for items in [first, second] {
    for item in items {
      last = Pick {
        record: last.record + item.records.size,
        offset: last.offset + item.bytes.size,
        size: item.size.size,
      }

      list.push(item.group, last)
      plain.push((item, last))
    }

    var asked = 0
    list.retain((group, record) => {
      (item, pick) = plain[asked]
      expect group == item.group and record == pick.record
      asked += 1
      item.is_kept
    })

    expect asked == plain.size
    plain.retain(((item, _)) => item.is_kept)
    picks = plain.map(((_, pick)) => pick)
    expect list.size() == picks.size and picks.map(pick => list.find(pick.record)) == picks

    var cursor = Cursor()
    members = plain.map(((item, pick)) => Member { group: item.group, pick })
    for place, member in members { expect list.get(place, edit cursor) == member }
    for place, member in reverse members { expect list.get(place, edit cursor) == member }

    middle = Int(cut) % (picks.size + 1)
    expect list.picks(0, middle) == picks[..middle]
    expect list.picks(middle, picks.size) == picks[middle..]
  }
}
