// This isn't a .tests file, because the scripts in test/ import it too.

// The largest amount. It's written out, so that the tests don't take the package's word for it.
pub const most = 1_000_000_000_000_000_000
