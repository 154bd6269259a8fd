// A running hash of 64-bit words. Table ids are made with it and saved in files, so it can't
// change.
import splitmix

// Each step is one to one, so a single word that differs always changes the final hash.
pub fn extend(hash: u64, word: u64) -> u64 { splitmix.mix((hash +% splitmix.increment) ^ word) }
