// A form finds a line by its id, since a correction may move it.
import editing { Draft }

// Ids are random, so that officers who add lines at once don't choose the same one, and a removed
// line's isn't used again. Fifty bits still fit exactly in a browser's numbers.
pub fn fresh() -> Int { Random.below(1 << 50) }

// Any part of a draft might be blank or mistyped, but nobody can type in this one.
pub fn read(id: Draft<Int>) -> Int { id.value() else panic("a line's id has no field") }
