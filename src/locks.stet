// The locks that keep the writer and the keeper from undoing each other's work.
import semaphore

// Held from looking at an incident's mark until acting on it, so that an incident can't be kept
// while it's being discarded.
pub shared port Marks = semaphore.Semaphore

// Held throughout a `discard`. It's apart from Marks, so that new incidents can begin meanwhile.
pub shared port Discards = semaphore.Semaphore
