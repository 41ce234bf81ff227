// The package's rules as a caller meets them. A claim about one call is on that function, and every
// other rule in a caller's terms is in proved/, in the file for its topic. Add a new one there.
//
// The rules make only calls that a caller can make, so they'd notice if a later change took the
// public functions away from what the laws are about.

// These two cite the checksum's private laws, so they're only proved inside the package.
import ./proved/damage
import ./proved/summing

// These use only public names, and test/importer.sh proves them again in a separate project. A
// proof can fail there though it passes here, so they also repeat the claims about single calls
// that an importer may rely on.
import ./proved/framing
import ./proved/line_relaying
import ./proved/receiving
import ./proved/relaying
