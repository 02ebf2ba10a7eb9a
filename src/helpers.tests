// Short ways to write a test's inputs, and to read its answers.

import ./outcomes { Outcome }
import ./terms { Term }

pub fn term(letters: Str, weight: F64) -> Term { Term { letters, weight } }

// An outcome for each pair of bits and a count.
pub fn counted(pairs: [(Str, Int)]) -> List<Outcome> {
  pairs.map(((bits, count)) => Outcome { bits, count })
}

// The call's answer, or else its refusal, as a user would see it printed.
pub fn printed<R: Owned + Shown, E: Shown>(call: fn() -> R fails E) -> Text {
  ("{call()}") catch e { "{e}" }
}
