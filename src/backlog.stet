// The labels that the hub owes a recorded push. While the disk is failing their records can't say
// so, and this is how the staff's listings find out.
pub shared port Owed = Backlog { publish, labels }

pub type Backlog { names: List<Text> = [] }

pub fn Backlog.new() -> Backlog { Backlog {} }

pub fn Backlog.publish(edit self, take names: List<Text>) { @names = names }

pub fn Backlog.labels(self) -> Set<Text> { Set.of(@names) }
