// Checks a full group that has all of its account's blocks, each of the longest release.
//
// Build the server and this script, and run this in an empty folder, with the server's path in
// PROGRAM, a free port in PORT and that port's address in URL.
import ../test/full_catalog

fn main() { full_catalog.check_shapes([:most_blocks]) }
