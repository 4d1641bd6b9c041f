// The texts that callers choose. The service only ever compares them, byte for byte. Postgres can't
// hold a NUL.

// A game client's, a player's or a deal's.
pub type Name = Text where 1 <= it.size <= 100 and not it.bytes.has(0)

// A position's. Clients have to agree on these, since two uploads are joined where labels match.
pub type Label = Text where 1 <= it.size <= 512 and not it.bytes.has(0)

// A move's. It only has to differ from the other moves of the same position.
pub type MoveName = Text where 1 <= it.size <= 100 and not it.bytes.has(0)
