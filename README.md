# deals

A package that counts and samples the hidden hands that fit everything seen in a card game.
