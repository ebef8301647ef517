// Compositions for other modules' tests. A name means the same one in every test.

// The files in compositions/.
pub const middleton: Str = embed "../compositions/cambridge-5056.txt"
pub const flawed: Str = embed "../compositions/cambridge-false.txt"
pub const bob_minor: Str = embed "../compositions/plain-bob-720.txt"
pub const grandsire: Str = embed "../compositions/grandsire-120.txt"
pub const bristol: Str = embed "../compositions/bristol-960.txt"
pub const plain_and_little: Str = embed "../compositions/spliced-100.txt"

// The rest lack their `calls` or `leads` lines, which a test adds. Minimus and Minor are Plain Bob,
// and the bare ones have no bob or single either.
pub const bare_minimus = "bells: 4\npattern: x14x14,12\n"
pub const minimus = "{bare_minimus}bob: 14\nsingle: 1234\n"
pub const bare_minor = "bells: 6\npattern: x16x16x16,12\n"
pub const minor = "{bare_minor}bob: 14\n"
pub const plain_bob_major = "bells: 8\npattern: x18x18x18x18,12\nbob: 14\n"
pub const cambridge_major = "bells: 8\npattern: x38x14x1258x36x14x58x16x78,12\nbob: 14\n"

pub const spliced_minor = """
  bells: 6
  method P Plain Bob: x16x16x16,12
  method L Little Bob: x16x14,12
  bob: 14

  """

pub const spliced_with_cambridge = """
  bells: 6
  method P Plain Bob: x16x16x16,12
  method L Little Bob: x16x14,12
  method C Cambridge: x36x14x12x36x14x56,12
  bob: 14
  single: 1234

  """

pub const spliced_doubles = """
  bells: 5
  method G Grandsire: 3,1.5.1.5.1
  method P Plain Bob: 5.1.5.1.5,125
  bob: 145
  bob G: 3.1

  """
