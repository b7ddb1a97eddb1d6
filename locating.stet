// Chooses a few sensor sites whose distances identify every node of a network, and then locates an
// event from their readings.
//
// Nodes are numbered from 0. Times are whole numbers, all in one unit of your choice.

pub module

import parallel

part src/network, src/routes, src/signatures, src/pairs
part src/placement_rules, src/placement
part src/pick_rules, src/picks, src/site_memory, src/gains, src/reference
part src/places, src/origins, src/next_site, src/stretches, src/along_links
part proofs/routes
part proofs/signatures
part proofs/pairs
part proofs/placement
part proofs/picks
part proofs/gains
part proofs/next_site
part proofs/stretches
