# unmount
A package that works out, from snapshots of mount trees, which copies one unmount would remove.
