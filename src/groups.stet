// Gives each group a small number. The table is a tree with a level for each grouping column: a
// node is found by its parent and one cell, so a record's cells are never copied or joined.
import ./block { Block, Span }

// A node of the tree. The leaves are the groups.
pub type Id = Size

// With no grouping columns, this is the only group.
pub const root: Id = 0

// A cell's first bytes are kept as four words, which is all of nearly any real name.
const head_size = 32
const head_masks: List<u8> = List.filled(head_size, u8(255)) + List.filled(head_size, u8(0))

// A search that ends at its first slot is a predictable branch, so most slots are kept empty.
const slots_per_node = 4
const first_slot_count = 4096

data Key { parent: Id, size: Size, head: [u64; 4] }
data Node { key: Key, tail_at: Size }

// The hash's secret, so that nobody can write a file whose groups all collide. No result depends on
// it.
pub data Salt { words: [u64; 6] }

pub fn Salt.random() -> Salt {
  bytes = Random.bytes(48)
  var words = [u64(0); 6]
  for k in 0..6 { words[k] = bytes.load_le64(8 * k) }
  Salt { words }
}

pub type Groups {
  salt: Salt,
  nodes: List<Node>,  // A parent comes before its children.
  tails: List<u8>,    // the bytes of long cells that don't fit in a head
  slots: List<Id>,    // An empty slot holds the root, which is never looked up.
}

pub fn Groups.new(salt: Salt) -> Groups {
  Groups {
    salt,
    nodes: [Node { key: Key { parent: root, size: 0, head: [0; 4] }, tail_at: 0 }],
    tails: [],
    slots: List.filled(first_slot_count, root),
  }
}

// Every Id is less than this.
pub fn Groups.id_limit(self) -> Size { @nodes.size }

// Returns the group of one of a block's records, and adds it if it's new.
pub inline fn Groups.add(edit self, from: Block, record: Size, columns: [Size]) -> Id {
  var id = root
  for column in columns {
    cell = from.cell(record, column)
    id = @add_child(key_of(id, from.bytes, cell), tail_of(from.bytes, cell))
  }

  id
}

// Adds all of another table's groups, and returns what each of its Ids is here.
pub fn Groups.absorb(edit self, other: Groups) -> List<Id> {
  var ids: List<Id> = [root]
  for node in other.nodes[1..] {
    ids.push(@add_child(Key { ..node.key, parent: ids[node.key.parent] }, other.tail(node)))
  }

  ids
}

// Returns a group's cells, as `Block.cell` gives them.
pub fn Groups.name(self, group: Id) -> List<List<u8>> {
  var cells = List<List<u8>>(), id = group
  while id != root {
    node = @nodes[id]
    var cell = List<u8>()
    for word in node.key.head { cell.put_le64(word) }
    cell.truncate(node.key.size)
    cell.extend(@tail(node))
    cells.push(cell)
    id = node.key.parent
  }

  cells.reverse()
  cells
}

inline fn key_of(parent: Id, bytes: [u8], cell: Span) -> Key {
  size: Size = cell.end - cell.start
  text = bytes[cell.start..cell.start + head_size]  // A block's padding makes room for this.
  mask = head_masks[head_size - min(size, head_size)..][..head_size]
  var head = [u64(0); 4]
  for k in 0..4 { head[k] = text.load_le64(8 * k) & mask.load_le64(8 * k) }
  Key { parent, size, head }
}

inline fn tail_of(bytes: [u8], cell: Span) -> [u8] {
  bytes[min(cell.start + head_size, cell.end)..cell.end]
}

fn Groups.tail(self, node: Node) -> [u8] {
  @tails[node.tail_at..node.tail_at + max(node.key.size - head_size, 0)]
}

inline fn Groups.add_child(edit self, key: Key, tail: [u8]) -> Id {
  slot = @slot_for(key, tail)
  if @slots[slot] != root { @slots[slot] } else { @insert(slot, key, tail) }
}

fn Groups.insert(edit self, slot: Size, key: Key, tail: [u8]) -> Id {
  id = @nodes.size
  @nodes.push(Node { key, tail_at: @tails.size })
  @tails.extend(tail)
  @slots[slot] = id
  if @nodes.size * slots_per_node > @slots.size { @grow() }
  id
}

fn Groups.grow(edit self) {
  @slots = List.filled(2 * @slots.size, root)
  for id in 1..@nodes.size {
    slot = @slot_for(@nodes[id].key, @tail(@nodes[id]))
    @slots[slot] = id
  }
}

// Returns the slot that holds this node, or else the empty one where it belongs.
inline fn Groups.slot_for(self, key: Key, tail: [u8]) -> Size {
  last = @slots.size - 1
  var slot: Size = Size(@salt.hash(key, tail) & u64(last))
  while @slots[slot] != root and not @holds(@nodes[@slots[slot]], key, tail) {
    slot = (slot + 1) & last
  }

  slot
}

inline fn Groups.holds(self, node: Node, key: Key, tail: [u8]) -> Bool {
  var difference = u64(node.key.parent ^ key.parent) | u64(node.key.size ^ key.size)
  for k in 0..4 { difference |= node.key.head[k] ^ key.head[k] }
  difference == 0 and (tail.is_empty() or @tail(node) == tail)
}

inline fn Salt.hash(self, key: Key, tail: [u8]) -> u64 {
  var hash = folded_product(key.head[0] ^ @words[0], key.head[1] ^ @words[1])
    ^ folded_product(key.head[2] ^ @words[2], key.head[3] ^ @words[3])
  for at in 0..tail.size by 8 {
    hash = folded_product(hash ^ tail[at..].load_le64_padded(), @words[4])
  }

  folded_product(hash ^ u64(key.size), u64(key.parent) ^ @words[5])
}

inline fn folded_product(a: u64, b: u64) -> u64 { (a *% b) ^ a.mul_high(b) }
