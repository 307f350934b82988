// Phrases that several screens use.

pub fn fences(count: Int) -> Text { count.with_noun("fence", "fences") }
