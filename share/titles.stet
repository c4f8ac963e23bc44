// What a harvest is called. The list's search goes by this too, so it finds what people have read.
pub fn harvest(number: Int, animals: Str) -> Text { "Harvest {number}: {animals}" }
