// A folder is renamed before it's emptied, so that a crash never leaves half of one under its own
// name. The new name has the folder's inode number, which an upload or a copy wouldn't get right.
// So the next run can tell that the folder is one that it had already condemned.

const prefix = ".declutter-"

pub fn name_for(inode: Int) -> Text { "{prefix}{inode}" }

pub fn has_prefix(name: Str) -> Bool { name.starts_with(prefix) }
