# Notes

## Open questions
- **Should a placement allow for the tolerance?** The spec brings in the tolerance only with the readings, so a placement compares exact times. A complete placement always gives one candidate for exact readings, but may give several for inexact ones.
- **What makes an extra place the best?** The spec doesn't say. Here it's the permitted site without a reading that is sure to tell apart the most pairs of candidates, whatever it reads within the tolerance.
- **Should `next` look further than one new reading?** With an unknown start, a first reading is suggested even if no second one could make use of it. And a site is never suggested twice, though a second reading with a different error could help. The alternatives are to suggest nothing in the first case, and a repeat in the second.
- **Which site comes first when the start is unknown?** One arrival time alone tells no nodes apart, so the spec's rule would stop with no sensors. Whenever no single site helps, we pick the one that would best tell apart the nodes that no sensor hears yet if the start were known, and carry on.

## Rules that must always hold
1. The true origin is never excluded when the readings are within the stated tolerance.
2. A node is a candidate only if an event there could have given all the readings.
3. A placement is called complete only if every node is heard and has a distinct signature.
4. Nodes that no permitted sensors could tell apart are listed together, and no others are. Those that no permitted site could hear are listed as unheard, and no others are.
5. The chosen sensors are at permitted sites, and tell apart every pair that all the sites together could.
6. If any permitted site could hear an event, one of the chosen sensors hears it.
7. No chosen sensor is redundant: with any one gone, the rest would confuse two nodes that they told apart, or miss a node that they heard.
8. No other site is sure to tell apart more pairs of candidates than the one that's suggested.

## Other rules
- A signal takes the quickest route, and only its first arrival counts.
- A link may take no time, repeat another or lead back to its own node.
- The order of links, sites and readings never matters, and a site that's listed twice counts once.
- Among sites that are sure to tell apart equally many pairs, the one where the candidates' readings differ most is suggested.
- Between equally good sites, the one with the lowest number wins.
- Once no more pairs can be told apart, if a node that a permitted site could hear is still unheard, the lowest-numbered site that hears it is picked too.
- Redundant sensors are then dropped in the order in which they were picked.
- A site may have several readings, and a candidate has to fit them all.
- An event starts at a time that's an Int. When sites are compared, an arrival that would be past the end of that range counts like any other.
