// The lock that commands take turns by. A function that's only safe under it takes a FolderLock,
// which no other module can make, so a caller that hasn't got the lock doesn't compile.
import io

pub type FolderLock { pub readonly top: Path, lock: io.Lock }

// This is an flock on the folder itself, so a script can take it too, with flock(1). Nothing that
// waits for a person may happen while it's held.
pub fn lock(top: Path) -> FolderLock { FolderLock { top, lock: io.lock("{top}/") } }
