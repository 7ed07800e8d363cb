// Estimates how much memory things take, in bytes.

// How much is in a map, or in a change's lines.
pub data MapSize { boundaries: Int, corners: Int }

// The most that indexing and saving this much were measured to take.
pub fn to_save(size: MapSize) -> Int { 1000 * size.boundaries + 140 * size.corners }

// What's allowed for holding a change's lines and checking them, before any is indexed.
pub fn to_check(size: MapSize) -> Int { to_save(size) / 2 }

// The least that a map goes on taking once it's saved.
pub fn to_keep(size: MapSize) -> Int { to_save(size) / 3 }

// The most that the change record was measured to take.
pub fn for_record(entries: Int) -> Int { 200 * entries }

// A line that's waiting to be parsed.
pub fn for_line(length: Size) -> Int { 32 + length }

// How much of the server's limit a change can count on. This has to be the 70% at which
// `config.has_memory_for_growth` says no, since the runtime stops tasks a little beyond that.
pub fn usable(limit: Int) -> Int { limit / 10 * 7 }
