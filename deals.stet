// Counts and samples the hidden hands that fit everything seen in a card game.

pub module
