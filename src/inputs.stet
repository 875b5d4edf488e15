// Kinds of input that several routes read.

pub type Name = Text where 1 <= it.char_count() <= 200
