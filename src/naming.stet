// Numbers a text's LMS substrings in their sorted order, by looking each one up in a hash table.
// Most texts have few distinct ones, so this is far quicker than sorting them all.
import ./lms { Cuts, Key, Symbol, max_list_size, max_names }

pub data Span { start: u32, size: u32 }

pub inline fn Span.of<T>(self, text: [T]) -> [T] { text[@start..Int(@start) + @size] }

pub data Names {
  text: List<i32>,    // The name of each substring, from left to right.
  spans: List<Span>,  // Where to find the substring that has each name.
}

// A longer search means that the text was made to collide, and would take quadratic time.
const max_probes = 64

// The last substring ends with the empty suffix, so it equals no other. It has this id, and since
// it's never looked up, the id also marks a free slot.
const last_id = 0

// Until they're sorted, substrings have ids in the order that they were first seen.
type Table {
  slots: List<i32>,
  shift: Int,  // Turns a hash into a slot's number.
  keys: List<Key>,
  spans: List<Span>,
  symbol_count: Int = 0,
}

type TooVaried {}

// Returns none if the substrings don't repeat enough to be worth it.
pub simd fn name_substrings<T: Symbol>(text: [T], cuts: Cuts) -> Names? {
  if cuts.count == 0 { return none }

  var table = Table.new(), ids = List<i32>(), found = [i32(0); max_list_size]
  ids.reserve_exact(cuts.count)
  start = cuts.each_list(starts => {
    edit wanted = found[..starts.size - 1]
    var done = table.find_known(text, starts, 0, edit wanted)
    while done < wanted.size {
      span = Span { start: starts[done], size: starts[done + 1] - starts[done] + 1 }
      wanted[done] = table.search(text, span)
      done = table.find_known(text, starts, done + 1, edit wanted)
    }

    ids.extend(wanted)
  }) catch TooVaried(_) {
    return none
  }

  ids.push(last_id)
  table.spans[last_id] = Span { start: u32(start), size: u32(text.size - start) }
  order = sorted_ids(text, table.spans)
  var names = List.filled(order.size, i32(0))
  for name, id in order { names[id] = i32(name) }
  for edit id in ids { id = names[id] }
  Names { text: ids, spans: order.map(id => table.spans[id]) }
}

fn Table.new() -> Table {
  Table {
    slots: List.filled(64, i32(last_id)),
    shift: 64 - 6,
    keys: [long_key(0)],
    spans: [Span { start: 0, size: 0 }],
  }
}

const multiplier: u64 = 0x9e37_79b9_7f4a_7c15

inline fn hash_of(key: Key) -> u64 { (key.high ^ key.low.rotate_right(23)) *% multiplier }

inline fn Table.slot_of(self, key: Key) -> Int { Int(hash_of(key) >> @shift) }

// This stands for a substring that doesn't fit in a Key, and equals the Key of none that does.
fn long_key(hash: u64) -> Key { Key { high: u64.max_value(), low: hash } }

// Finds the ids of the substrings from `first` on, until it meets one that takes a search.
simd fn Table.find_known<T: Symbol>(
  self,
  text: [T],
  starts: [u32],
  first: Size,
  edit ids: [i32],
) -> Size {
  require starts.size == ids.size + 1, 0 < @shift < 64

  for i in first..ids.size {
    start = Int(starts[i])
    size = Int(starts[i + 1] - starts[i]) + 1
    if size > T.key_size() or start > text.size - T.key_size() { return i }
    key = T.key(text[start..start + T.key_size()], size)
    id = @slots[@slot_of(key)]
    if @keys[id] != key { return i }
    ids[i] = id
  }

  ids.size
}

// Finds a substring that's long or isn't in its first slot, or else adds it.
fn Table.search<T: Symbol>(edit self, text: [T], span: Span) -> i32 {
  is_long = span.size > T.key_size()
  var key = first_key(text, span.start, span.size)
  if is_long {
    for skipped in T.key_size()..Int(span.size) by T.key_size() {
      more = first_key(text, span.start + skipped, span.size - skipped)
      key = Key { high: hash_of(key).rotate_left(29) ^ more.high, low: more.low }
    }

    key = long_key(hash_of(key).rotate_left(29))
  }

  first = @slot_of(key)
  for probe in 0..max_probes {
    id = @slots[(first + probe) & (@slots.size - 1)]
    if id == last_id { return @add(key, span, text.size) }
    if @keys[id] == key and (not is_long or @spans[id].of(text) == span.of(text)) { return id }
  }

  fail TooVaried {}
}

// Packs as many of the `size` symbols from `start` as fit.
inline fn first_key<T: Symbol>(text: [T], start: Int, size: Int) -> Key {
  if start <= text.size - T.key_size() { return T.key(text[start..], min(size, T.key_size())) }

  var padded = [text[start]; 16]
  padded[..size].copy_from(text[start..start + size])
  T.key(padded, size)
}

fn Table.add(edit self, key: Key, span: Span, text_size: Size) -> i32 {
  // The allowance is mostly earned along the way, so that little time is lost on noise.
  @symbol_count += span.size
  if @symbol_count > text_size / 8 + span.start / 4 or @keys.size == max_names { fail TooVaried {} }

  @keys.push(key)
  @spans.push(span)
  if 8 * @keys.size > @slots.size {
    @slots = List.filled(2 * @slots.size, i32(last_id))
    @shift -= 1
    for id in 1..@keys.size - 1 { @place(id) }
  }

  @place(@keys.size - 1)
  i32(@keys.size - 1)
}

inline fn Table.place(edit self, id: Int) {
  var slot = @slot_of(@keys[id])
  while @slots[slot] != last_id { slot = (slot + 1) & (@slots.size - 1) }
  @slots[slot] = i32(id)
}

// Returns whether the suffixes that begin with `a` are smaller than those that begin with `b`. If
// one begins the other, the longer is smaller, as it's still L-type where the shorter ends S-type.
fn precedes<T: Symbol>(a: [T], b: [T]) -> Bool {
  shared = a.common_prefix(b).size
  if shared == min(a.size, b.size) { a.size > b.size } else { a[shared].is_below(b[shared]) }
}

data Ranked { high: u64, id: i32 }

fn sorted_ids<T: Symbol>(text: [T], spans: [Span]) -> List<i32> {
  var ranked = List.filled_by(spans.size - 1, i => {
    Ranked { high: first_key(text, spans[i + 1].start, spans[i + 1].size).high, id: i32(i + 1) }
  })

  ranked.sort_by_int(item => Int(item.high >> 1))
  var ids = ranked.map(item => item.id), start = 0
  for end in 1..=ids.size {
    if end < ids.size and ranked[end].high >> 1 == ranked[start].high >> 1 { continue }
    if end - start > 1 {
      ids[start..end].sort_with((a, b) => precedes(spans[a].of(text), spans[b].of(text)))
    }

    start = end
  }

  // The last substring is L-type to its end, so it's smaller than any other that it begins.
  last = spans[last_id].of(text)
  at = ids.partition_point(id => {
    other = spans[id].of(text)
    not other.starts_with(last) and precedes(other, last)
  })

  ids.insert(at, last_id)
  ids
}
