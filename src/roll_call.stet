// The labels that have acknowledged a push since the server started. A restart loses whatever
// couldn't be saved before it, so only their records can be trusted. This is kept in memory alone,
// and so begins empty however the server stopped, and even if the disk is still failing.
pub shared port RollCall = Roll { mark_heard, heard }

pub type Roll { names: Set<Text> = Set() }

pub fn Roll.new() -> Roll { Roll {} }

pub fn Roll.mark_heard(edit self, name: Str) { @names.add(name) }

pub fn Roll.heard(self) -> Set<Text> { @names }
