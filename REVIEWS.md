# Reviews

## 2027-01-09, at 6b7421c

**No bug found.**

### What was tried
All of it was through a separate program that imports the package, as README.md says to.
- Both placements and both ways to locate, against a brute-force model written for this review, on 20,000 random networks. They had one-way, repeated, looping and zero-time links, many ties, shuffled and repeated sites, and clocks and tolerances at the ends of Int. Every answer matched, including which sensors are dropped, their order, and the suggested site. Locating was compared on networks of up to 12 nodes, and placing on up to 70.
- 4,000 events between whole numbers, on links of up to 2^32 - 1, with each reading as far off as it may be. Adding 1 to the tolerance always kept a position next to the true one.
- Times on 35 shapes of 2,000 nodes, three of 8,000, and five of 200,000 nodes with 200 sites. The slowest call took 24 s, to place sensors among 8,000 nodes. With 25 sensors installed, a placement took at most 1.3 times as long as from nothing.
- Networks of no nodes and of one, each kind of Problem, and README.md's three programs.

### For the owner to decide
README.md or NOTES.md names each of these limits, so they aren't bugs, but each could hurt a user. Links are two-way, and every node is a site unless it says otherwise.

1. **`locate` can name one wrong node for a burst partway along a pipe.** Link 0–1 takes 100 and 0–2 takes 300. With the start known, the placement is sensor 0, and is complete. A burst 100 along 0–2 reads 100 there. At a tolerance of 5, `locate` gives just node 1, on the other pipe, and suggests no further site. `locate_along_links` finds both places. Should it be the call that README.md shows first?
2. **A complete placement can confuse nodes at a real tolerance.** Link 0–1 takes 1000 and 0–2 takes 1001. With the start known, sensor 0 is called complete, but its exact reading of 1000 leaves nodes 1 and 2 at a tolerance of 5. The user has to run README.md's check to learn that. Should placing take a tolerance?
3. **A complete placement can leave a whole pipe to dig.** Link 0–1 takes 100, and a loop from 1 to 1 takes 5000. With the start unknown, sensors 0 and 1 are complete. Readings of 2100 and 2000 leave node 1 and all 4,999 positions of the loop, even at a tolerance of 0. Should a placement list the links on which it can't locate a burst?
4. **No site may be suggested though one would help.** Link 0–1 takes 1000, 0–2 and 1–2 take 100, and 2–3 takes 50. The sites are 2 and 3, the start is 0 and the tolerance is 50. A reading of 640 at 3 gives the stretch 440 to 560 of link 0–1, and no suggestion. A reading of 500 at 2 would cut its 121 positions to 22.
5. **An origin that no sensor hears can pass README.md's tolerance check.** Take three nodes, a link 0–1 that takes 10, sites 0 and 1, and sensor 0. The check's reading for node 2 is `:unreached`, which leaves just node 2, so it counts as pinned down, though an event there would go unnoticed. The placement does list it as `unheard`.
