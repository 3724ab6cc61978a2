// Builds the hashes that shapes, patterns and colorings are made of.

import splitmix

pub fn combine(hash: u64, next: u64) -> u64 { splitmix.mix(splitmix.mix(hash) ^ next) }
