// What only the running server knows about its labels. The hub posts it on the Board, and staff's
// listings read it there.
pub shared port Board = Unsaved { post_owed, mark_heard, read_all }

pub data Unsaved {
  // The labels that are owed a recorded push. While the disk is failing, their records can't say
  // so. It's a list because each round replaces it.
  owed: List<Text> = [],
  // The labels that have acknowledged a push since the server started. A restart loses whatever
  // couldn't be saved before it, so only their records can be trusted. This begins empty however
  // the server stopped, and even if the disk is still failing.
  heard: Set<Text> = Set(),
}

pub fn Unsaved.post_owed(edit self, take labels: List<Text>) { @owed = labels }

pub fn Unsaved.mark_heard(edit self, label: Str) { @heard.add(label) }

pub fn Unsaved.read_all(self) -> Unsaved { self }
