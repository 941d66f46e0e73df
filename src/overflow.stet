// The counts of cues, messages and cancels are checked as they change. They all panic here, so that
// a claim that nothing panics can let off this alone, and not each function that counts.
pub fn count_overflowed() -> never { panic("a count overflowed") }
