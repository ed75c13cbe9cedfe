// Gives each spelling of a group a small number. Nearly any real spelling fits in one vector, so a
// block's records are gathered, hashed and compared a vector at a time.
import masks
import ./block { Block, BlockSize }
import ./grouping { Grouping, Name, Run }
import ./lanes { Lanes, lanes }

pub type Id = u32  // The table would take 350 GB before these ran out.

// No spelling has this Id.
pub const unknown: Id = 0

// A key is a spelling, followed by zeros.
const key_size = 64
type Key = [u8; key_size]

// A search that ends at its first slot is a predictable branch, so most slots are kept empty.
const slots_per_id = 4
const first_slot_bits = 12
type SlotBits = Int where 1 <= it <= 56

// The hash's secret, so that nobody can write a file whose groups all collide. No result depends on
// it.
pub data Salt { words: [u32; 16], multiplier: u64 }

pub fn Salt.random() -> Salt {
  bytes = Random.bytes(72)
  var words = [u32(0); 16]
  for k in 0..16 { words[k] = bytes.load_le32(4 * k) }
  Salt { words, multiplier: bytes.load_le64(64) | 1 }
}

pub type Groups {
  by: Grouping,
  salt: Salt,
  keys: List<Key> = [no_key],  // by Id
  slot_bits: SlotBits = first_slot_bits,
  slots: List<Id> = List.filled(1 << first_slot_bits, unknown),
  long: Map<List<u8>, Id> = Map(),  // the spellings that don't fit in a key
}

// No spelling is like either of these. The table has the first for `unknown` and for each long
// spelling, and a record with a long spelling is given the second, which matches nothing.
const no_key: Key = ['\r'; key_size]
const too_long: Key = ['"'; key_size]

pub fn Groups.new(take by: Grouping, salt: Salt) -> Groups { Groups { by, salt } }

// Every Id is less than this.
pub fn Groups.id_limit(self) -> Size { @keys.size }

// Returns the name of each Id from `first` on. That of `unknown` means nothing.
pub fn Groups.names(self, first: Size) -> List<Name> {
  var names = @keys[first..].map(key => {
    if key == no_key { Name() } else { @by.name(key[..].trim_end_chars("\u{0}")) }
  })

  // The long spellings are in order of Id, so this visits none that's earlier.
  for at in reverse 0..@long.size {
    id = @long.value_at(at)
    if id < first { break }
    names[id - first] = @by.name(@long.key_at(at))
  }

  names
}

// The spellings of the records that `find_all` left unknown, in order.
pub type Pending { bytes: List<u8> = [], ends: List<Size> = [] }

pub fn Pending.new() -> Pending { Pending {} }

pub fn Pending.is_empty(self) -> Bool { @ends.is_empty() }

pub fn Pending.push(edit self, spelling: [u8]) {
  @bytes.extend(spelling)
  @ends.push(@bytes.size)
}

// Keeps the spelling of each of a block's records that `find_all` left unknown.
pub fn Groups.spell_unknown(self, from: Block, ids: [Id], edit pending: Pending) {
  var spelling = List<u8>()
  for record, id in ids {
    if id == unknown {
      @by.spell(from, record, edit spelling)
      pending.push(spelling)
    }
  }
}

// Replaces each `unknown` with the Id of the next pending spelling.
pub fn Groups.add_unknown(edit self, pending: Pending, edit ids: [Id]) {
  var start: Size = 0, record: Size = 0
  for end in pending.ends {
    while ids[record] != unknown { record += 1 }
    ids[record] = @add(pending.bytes[start..end])
    start = end
  }
}

// Returns a spelling's Id, and adds it if it's new.
fn Groups.add(edit self, spelling: [u8]) -> Id {
  new_id = Id(@keys.size)
  if spelling.size > key_size {
    id = @long.get_or_insert(spelling, new_id)
    if id == new_id { @keys.push(no_key) }
    return id
  }

  var key: Key = [0; key_size]
  key[..spelling.size].copy_from(spelling)
  slot = @slot_for(key, @first_slot(key))
  if @slots[slot] != unknown { return @slots[slot] }
  @slots[slot] = new_id
  @keys.push(key)
  if @keys.size * slots_per_id > @slots.size { @grow() }
  new_id
}

fn Groups.grow(edit self) {
  @slot_bits += 1
  @slots = List.filled(1 << @slot_bits, unknown)
  for id, key in @keys {
    if key != no_key {
      slot = @slot_for(key, @first_slot(key))
      @slots[slot] = Id(id)
    }
  }
}

// Returns the slot that holds this key, or else the empty one where it belongs.
inline fn Groups.slot_for(self, key: Key, first_slot: Size) -> Size {
  var slot = first_slot
  while @slots[slot] != unknown and not are_equal(@keys[@slots[slot]], key) {
    slot = (slot + 1) & (@slots.size - 1)
  }

  slot
}

inline fn are_equal(a: Key, b: Key) -> Bool { masks.bitmask_x64(k => a[k] != b[k]) == 0 }

// The hash is NH, from UMAC, and then a scramble.
inline fn Groups.first_slot(self, key: Key) -> Size {
  products = @salt.products(key)
  var sum = u64(0)
  for k in 0..8 { sum = sum +% products[k] }
  Size(@slot_of_sum(sum))
}

inline fn Salt.products(self, key: Key) -> Lanes {
  var salted: Key = [0; key_size]
  for k in 0..16 { salted.store_le32(4 * k, key.load_le32(4 * k) +% @words[k]) }
  pairs = lanes(k => salted.load_le64(8 * k))
  lanes(k => (pairs[k] >> 32) * (pairs[k] & 0xffff_ffff))
}

inline fn Groups.slot_of_sum(self, sum: u64) -> u64 {
  ((sum ^ (sum >> 32)) *% @salt.multiplier) >> (64 - @slot_bits)
}

// How many records go through each step together. That keeps the steps' loops simple, and lets
// their cache misses overlap.
const batch_size = 64

// Writes the Id of each of a block's records, or `unknown`. Returns whether it knew them all.
pub simd fn Groups.find_all(self, from: Block, edit ids: [Id]) -> Bool {
  require ids.size == from.records

  var keys = [[u8(0); key_size]; batch_size], first_slots = [u64(0); batch_size]
  var spelling = List<u8>(), knew_all = true
  for first in 0..ids.size by batch_size {
    count = min(batch_size, ids.size - first)
    gather_keys(from, first, @by.runs, edit keys[..count])
    @hash_keys(keys, edit first_slots)
    edit found = ids[first..first + count]
    for k in 0..count { found[k] = @slots[first_slots[k]] }

    var wrong = @wrong_guesses(keys, found)
    while wrong != 0 {
      k = masks.first_set_bit(wrong)
      wrong = masks.clear_first_set_bit(wrong)
      if are_equal(keys[k], too_long) {
        @by.spell(from, first + k, edit spelling)
        found[k] = @long.get(spelling) else unknown
      } else {
        found[k] = @slots[@slot_for(keys[k], Size(first_slots[k]))]
      }

      if found[k] == unknown { knew_all = false }
    }
  }

  knew_all
}

// Returns a mask of the keys that don't have these Ids.
inline fn Groups.wrong_guesses(self, keys: [Key; batch_size], ids: [Id]) -> u64 {
  var wrong = u64(0)
  for k, id in ids {
    if not are_equal(@keys[id], keys[k]) { wrong |= u64(1) << k }
  }

  wrong
}

// The mask at `n` covers a key's first `n` bytes.
const leading: [Key; key_size + 1] = leading_masks()

fn leading_masks() -> [Key; key_size + 1] {
  var all = [[u8(0); key_size]; key_size + 1]
  for n in 0..=key_size { all[n][..n].fill(255) }
  all
}

// Fills `keys` with those of the records from `first` on.
simd fn gather_keys(from: Block, first: BlockSize, runs: [Run], edit keys: [Key]) {
  // A known number of runs lets their loop be unrolled.
  match runs.size {
    1 => gather_runs(from, first, runs[..1], edit keys)
    2 => gather_runs(from, first, runs[..2], edit keys)
    3 => gather_runs(from, first, runs[..3], edit keys)
    else => gather_runs(from, first, runs, edit keys)
  }
}

inline fn gather_runs(from: Block, first: BlockSize, runs: [Run], edit keys: [Key]) {
  (bytes, bounds, columns) = (from.bytes[..], from.bounds[..], BlockSize(from.layout.columns))
  var cell: Int = first * columns
  for edit whole in keys {
    var key: Key = [0; key_size], size: Int = 0
    for at, run in runs {
      // Each run is loaded from a little early, so that it lands after those before it.
      start = Int(bounds[cell + run.start]) - size
      text = bytes[start..start + key_size]
      before = leading[size]
      size = Int(bounds[cell + run.end]) - start
      through = leading.get(size) else {
        key = too_long
        break
      }

      for k in 0..key_size {
        key[k] = through[k] & if at == 0 { text[k] } else { key[k] | (text[k] & ~before[k]) }
      }
    }

    whole = key
    cell += columns
  }
}

// Does what `first_slot` does, but shares the sums' shuffles among eight keys.
inline fn Groups.hash_keys(self, keys: [Key; batch_size], edit first_slots: [u64; batch_size]) {
  for at in 0..batch_size by 8 {
    var rows = [[u64(0); 8]; 8]
    for k in 0..8 { rows[k] = @salt.products(keys[at + k]) }
    for k in 0..4 { rows[k] = add_neighbors(rows[2 * k], rows[2 * k + 1]) }
    for k in 0..2 { rows[k] = add_neighbors(rows[2 * k], rows[2 * k + 1]) }
    sums = add_neighbors(rows[0], rows[1])
    for k in 0..8 { first_slots[at + k] = @slot_of_sum(sums[k]) }
  }
}

// Adds up the lanes in pairs, first those of `a` and then those of `b`.
inline fn add_neighbors(a: Lanes, b: Lanes) -> Lanes {
  even = lanes(k => if k < 4 { a[2 * k] } else { b[2 * k - 8] })
  odd = lanes(k => if k < 4 { a[2 * k + 1] } else { b[2 * k - 7] })
  lanes(k => even[k] +% odd[k])
}
