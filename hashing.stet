// Hashes papers' ids, and sorts them into groups that one core can take at a time.
import fnv

// Ids are compared within groups that have the same top bits in their hashes.
pub const group_bits = 6

pub inline fn hash_of(id: [u8]) -> u64 { fnv.hash_64(id) *% 0x9e37_79b9_7f4a_7c15 }

pub inline fn group_of(hash: u64) -> Size { Int(hash >> (64 - group_bits)) }
