# Notes

## Open question
- Should branches of one or two nodes be as quick to place as those of ten? They need five to ten times the sensors. At 20,000 nodes they take 10 to 17 s, which is within twice the 13 s and 11 s that the owner gave as the mark, but branches of ten now take only 4 to 5 s. We took the owner's times as the limit for them.

## Rules that must always hold
1. The true origin is never excluded when the readings are within the stated tolerance. When looking along the links, that goes for a position on a link as well as for a node.
2. A node is a candidate, or a position is in a stretch, only if an event there could have given all the readings.
3. A placement is called complete only if every node is heard and has a distinct signature.
4. Nodes that no permitted sensors could tell apart are listed together, and no others are. Those that no permitted site could hear are listed as unheard, and no others are.
5. A placement's sensors are at permitted sites, and tell apart every pair that all the sites together could.
6. If any permitted site could hear an event, one of a placement's sensors hears it.
7. No sensor in a placement is redundant, whether it's new or installed: with any one gone, the rest would confuse two nodes that they told apart, or miss a node that they heard.
8. No other site is sure to tell apart more pairs of candidates than the one that's suggested. When looking along the links, the candidates are the candidate nodes and the first and last positions of each stretch.
9. Each stretch is as long as it can be, so two on one link never touch. They're in order of link, and then of position.
10. With nothing installed, building on the installed sensors gives exactly the placement that starts from nothing.
11. If the installed sensors already hear and tell apart all that the permitted sites could, no new site is asked for.
12. A node passes README.md's tolerance check only if one of the sensors hears it.
13. The order of sites, sensors and readings changes no answer and no refusal.

## Other rules
- A signal takes the quickest route, and only its first arrival counts.
- A link may take no time, repeat another or lead back to its own node.
- From a position, a signal runs to both ends of a two-way link, and only forward on a one-way link, even if the link leads back to its own node.
- Every link is searched for stretches, even one that no quickest route uses or that repeats another.
- A site that's listed twice counts once.
- The order of links only decides their numbers, and the order of a two-way link's ends only decides which end its positions count from. Neither changes a suggestion.
- A placement compares exact times, and takes no account of the tolerance.
- Installed sensors count as the first picks, lowest number first, and the search goes on from there by the same rules.
- When no single site tells any more nodes apart, as at the first pick with an unknown start, a reference sensor is picked. It's at the site that would best tell apart the nodes that no sensor hears yet if the start were known.
- The best extra place is the unread permitted site that is sure to tell apart the most pairs of candidates, whatever it reads within the tolerance.
- A stretch of one position counts as one candidate, and a longer one as two, so a single long stretch can earn a suggestion.
- A suggestion looks only one reading ahead, and never names a site that has a reading. With an unknown start, a first reading is suggested even if no second one could make use of it.
- Among sites that are sure to tell apart equally many pairs, the one where the candidates' readings differ most is suggested.
- Between equally good sites, the one with the lowest number wins.
- Once no more pairs can be told apart, if a node that a permitted site could hear is still unheard, the lowest-numbered site that hears it is picked too.
- Redundant new picks are then dropped in the order in which they were picked, while every installed sensor still counts.
- A site may have several readings, and a candidate has to fit them all.
- An event starts at a time that's an Int, so one that began before the lowest Int isn't considered. When sites are compared, an arrival that would be past the end of that range counts like any other.
