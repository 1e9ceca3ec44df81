// Works out, from snapshots of mount trees, every copy that one unmount would remove.

pub module
