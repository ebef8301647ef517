// The files in compositions/, for other modules' tests.

pub const middleton: Str = embed "../compositions/cambridge-5056.txt"
pub const flawed: Str = embed "../compositions/cambridge-false.txt"
pub const bob_minor: Str = embed "../compositions/plain-bob-720.txt"
pub const grandsire: Str = embed "../compositions/grandsire-120.txt"
pub const bristol: Str = embed "../compositions/bristol-960.txt"
