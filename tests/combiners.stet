// Functions to pass as `combine`. They aren't in a .tests file, so that test/large.stet and
// importer.stet can use them too.

// Keeps the value that was there, for a test that doesn't care how a collision is settled.
pub fn keep_staying<V: Owned>(_key: Int, take staying: V, take _arriving: V) -> V { staying }
