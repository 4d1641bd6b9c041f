// The texts that callers choose. The service only ever compares them, byte for byte.

// A game client's, a player's or a deal's.
pub type Name = Text where 1 <= it.size <= 100
