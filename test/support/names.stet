// Numbered variables, whose names sort in the order of their numbers.

pub fn name(n: Int) -> Text { "v{n.zero_pad(5)}" }

pub fn names(count: Size) -> List<Text> { List.filled_by(count, n => name(n)) }
