// Numbers the names of terms in the order that they arrive. Those numbers are called slots.
//
// Indexing spends most of its time looking names up, so a cache stands in front of the Map. It
// finds a name in one read of memory, and with hardly a branch on the name's size.

part proofs/vocabulary

// A name is compared as overlapping words. Most need only the first few.
const short_name = 32
const longest_name = 56

// The cache has this many places for each name, so that few have to share one, until it's as large
// as is any use.
const places_per_name = 4
const most_places = 1 << 17

pub type Vocabulary {
  pub readonly slots: Map<Text, u32> = Map(),
  cache: List<Entry> = List.filled(32, free),
}
  claim @cache.size >= 32 and @cache.size % 2 == 0  // Places come in pairs.
  claim every slot, entry in @slots.entry_list() { entry.value == slot }
  claim every entry in @cache { entry.is_right(@slots) }

// The name in each slot.
pub spec fn Vocabulary.names(self) -> List<Text> {
  claim result.size == @slots.size

  @slots.keys()
}

// An entry is free, or else it's for the name in its slot.
spec fn Entry.is_right(self, slots: Map<Text, u32>) -> Bool {
  @size > longest_name or (@slot < slots.size and @matches(slots.key_at(@slot).bytes))
}

// An entry fills one line of the processor's cache.
type Entry { key: Key, middle: Middle, size: u32, slot: u32 }

// A key has a name's first and last 16 bytes. A middle has up to 24 that lie between them.
type Key { first: u64, second: u64, second_last: u64, last: u64 }
type Middle { third: u64, fourth: u64, fifth: u64 }

const no_middle = Middle { third: 0, fourth: 0, fifth: 0 }

const free = Entry {
  key: Key { first: 0, second: 0, second_last: 0, last: 0 },
  middle: no_middle,
  size: longest_name + 1,
  slot: 0,
}

pub fn Vocabulary.new() -> Vocabulary {
  claim result.slots.size == 0

  Vocabulary {}
}

pub inline fn Vocabulary.find(self, name: Str) -> u32? {
  claim result == @slots.get(name)
  claim if result is some(slot) { slot < @slots.size and @names()[slot] == name }

  key = key_of(name.bytes)
  home = hash(key, name.size) & (@cache.size - 1)
  proof hit_is_right(@cache[home], @slots, name)
  if @cache[home].is_for(name.bytes, key) { return @cache[home].slot }
  @find_away(name, home)
}

// Says that the name will soon be looked up.
pub fn Vocabulary.prefetch(self, name: Str) {
  @cache.prefetch(hash(key_of(name.bytes), name.size) & (@cache.size - 1))
}

fn Vocabulary.find_away(self, name: Str, home: Size) -> u32? {
  proved require home < @cache.size
  claim result == @slots.get(name)

  proof hit_is_right(@cache[home ^ 1], @slots, name)
  if @cache[home ^ 1].is_for(name.bytes, key_of(name.bytes)) { return @cache[home ^ 1].slot }
  copy try @slots.get(name)
}

// Returns the name's slot, which is the next one if the name is new.
pub fn Vocabulary.intern(edit self, name: Str) -> u32 {
  claim result < @slots.size and @names()[result] == name
  claim @names() == (old self).names() or @names() == (old self).names() + [name]

  if @find(name) is some(slot) { return slot }

  slot = u32(@slots.size)
  @slots[name] = slot
  if @cache.size < min(places_per_name * @slots.size, most_places) {
    @cache = List.filled(min(4 * @cache.size, most_places), free)
    for each_name, each_slot in @slots { enter(edit @cache, each_name.bytes, each_slot) }
  } else {
    enter(edit @cache, name.bytes, slot)
  }

  slot
}

// A name has two places to try. Earlier names tend to be commoner, so they keep theirs.
fn enter(edit cache: [Entry], name: [u8], slot: u32) {
  claim every at, entry in cache {
    entry == (old cache)[at] or (entry.slot == slot and entry.matches(name))
  }

  if name.size > longest_name { return }

  key = key_of(name)
  home = hash(key, name.size) & (cache.size - 1)
  place = if cache[home].size == free.size { home } else { home ^ 1 }
  if cache[place].size != free.size { return }

  middle = if name.size > short_name { middle_of(name) } else { no_middle }
  cache[place] = Entry { key, middle, size: u32(name.size), slot }
}

inline fn Entry.is_for(self, name: [u8], key: Key) -> Bool {
  claim if key == key_of(name) { result == @matches(name) }

  @size == name.size
    and @key == key
    and (name.size <= short_name or (name.size <= longest_name and @middle == middle_of(name)))
}

inline fn key_of(name: [u8]) -> Key {
  if name.size < 8 {
    word = name.load_le64_padded()
    return Key { first: word, second: word, second_last: 0, last: 0 }
  }

  step = min(8, name.size - 8)
  Key {
    first: name.load_le64(0),
    second: name.load_le64(step),
    second_last: name.load_le64(name.size - 8 - step),
    last: name.load_le64(name.size - 8),
  }
}

inline fn middle_of(name: [u8]) -> Middle {
  require name.size > short_name

  Middle {
    third: name.load_le64(16),
    fourth: name.load_le64(24),
    fifth: name.load_le64(min(32, name.size - 8)),
  }
}

inline fn hash(key: Key, size: Size) -> Size {
  start = (key.first +% key.second_last.rotate_left(21) +% u64(size)) *% 0x9e37_79b9_7f4a_7c15
  mixed = (start.rotate_left(32) ^ key.last) +% key.second.rotate_left(43)
  Int((mixed *% 0xd6e8_feb8_6659_fd93) >> 47)
}
