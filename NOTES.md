# Notes

## Rules that must always hold
1. A node is a candidate, or a position is in a stretch, exactly when an event there could have given all the readings. So the true origin is never excluded when the readings are within the stated tolerance.
2. Each stretch is as long as it can be, so two on one link never touch. They're in order of link, and then of position.
3. No other site is sure to tell apart more pairs of candidates than the one that's suggested. When looking along the links, the candidates are the candidate nodes and the first and last positions of each stretch.
4. A placement is called complete only if every node is heard and has a distinct signature.
5. Nodes that no permitted sensors could tell apart are listed together, and no others are. Those that no permitted site could hear are listed as unheard, and no others are.
6. A placement's sensors are at permitted sites. They hear every node, and tell apart every pair, that all the sites together could.
7. No sensor in a placement is redundant, whether it's new or installed: with any one gone, the rest would confuse two nodes that they told apart, or miss a node that they heard.
8. With nothing installed, building on the installed sensors gives exactly the placement that starts from nothing. If they already hear and tell apart all that the permitted sites could, no new site is asked for.
9. A node passes README.md's tolerance check only if one of the sensors hears it.
10. The order of sites, sensors and readings changes no answer and no refusal.

## Other rules
**The network**
- Only a signal's first arrival at a site counts.
- A link may take no time, repeat another or lead back to its own node. Every link is searched for stretches, even one that no quickest route uses.
- From a position, a signal runs to both ends of a two-way link, and only forward on a one-way link, even if the link leads back to its own node.
- A permitted site that's listed twice counts once.

**Placing sensors**
- When no single site tells any more nodes apart, as at the first pick with an unknown start, a reference sensor is picked. It's at the site that would best tell apart the nodes that no sensor hears yet if the start were known, and the lowest in a tie.
- Redundant new picks are dropped in the order in which they were picked, while every installed sensor still counts.

**Locating an event**
- A site may have several readings, and a candidate has to fit them all.
- Among sites that are sure to tell apart equally many pairs, the one where the candidates' readings differ most is suggested, and then the lowest.
- A suggestion looks only one reading ahead. With an unknown start, a first reading is suggested even if no second one could make use of it.
- A stretch of one position counts as one candidate, and a longer one as two, so a single long stretch can earn a suggestion.
- When sites are compared, an arrival that would be past the end of Int's range counts like any other.
