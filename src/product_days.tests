// For the test of a reader's room, in evidence.tests.
pub fn count_in(cache: ProductCache) -> Int { cache.kept.size }
