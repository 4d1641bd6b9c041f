// The texts that callers choose. The service only ever compares them, byte for byte.

// A game client's, a player's or a deal's.
pub type Name = Text where 1 <= it.size <= 100

// A position's. Clients have to agree on these, since two uploads are joined where labels match.
pub type Label = Text where 1 <= it.size <= 512
