# Reviews

Nothing below is still open. The second review's two bugs are fixed, and so is the first review's fifth point. The owner settled the other questions with no change in behavior, and README.md gives those limits.

## 2027-01-09, second review, at 8d7aaaa

**Two bugs, both in how long a placement takes.** I saw no wrong answer.

### Bugs
In both, every node is a site, every link takes 10, and links are two-way unless it says otherwise. The times are for the one call, on four cores, built with `stet build`.

1. **One installed sensor can turn a placement of 8 s into one of nearly two minutes.**
   - **Input.** 20,050 nodes, with the start unknown.
     - A town: nodes 0 to 9,999 are a grid of 100 by 100, numbered row by row.
     - 500 feeder mains of 20 nodes: for each i in 0, 20, …, 9,980, the nodes 10,000 + i to 10,019 + i are linked in a row, and a one-way link runs from 10,000 + i to i.
     - A village: nodes 20,000 to 20,049 are linked in a row, and to nothing else.
   - **Right answer.** `place_more_sensors([20049], :unknown)` should take about as long as `place_sensors(:unknown)`, as TICKET.md and README.md both say. That takes 8.1 s, and chooses node 20,049 itself.
   - **What it did.** It took **112 s**, or 14 times as long, to give the same 505 sensors. A release build took 115 s against 8.4 s. slow/installed.sh allows twice as long.
   - The gap grows with the network. With a grid of 50 by 50 and 125 feeders, it's 2.1 s against 0.7 s. With 70 by 70 and 245 feeders, it's 15 s against 1.9 s.
2. **`place_sensors` can take two minutes where a network of the same size, which needs twice the sensors, takes 12 s.**
   - **Input A.** A ring main with 700 branches, and the start known. Nodes 0 to 5,999 are a ring, in order. For each i in 6,000, 6,020, …, 19,980, the nodes i to i + 19 are linked in a row, and i is linked to 0.
   - **Input B.** Bug 1's town and feeders without the village, and the start unknown.
   - **Right answer.** Each should take seconds. With branches or feeders of 10 nodes in place of 20, and twice as many of them, each takes 12 s. A takes 11 s with the start unknown, and B takes 7 s with node 0 installed.
   - **What it did.** A took **129 s** for 701 sensors, and B took **105 s** for 503. At half the size they take 18 s and about 15 s, so doubling the nodes costs seven times as much. On the benchmark's shapes, README.md gives up to about five.
   - Equal link times aren't needed for B. On 10,000 nodes with random times of 1 to 100, feeders of 17 nodes took 20 s, and feeders of 10 took 3.8 s.

### What was tried
All of it was through separate programs that import the package.
- Times on networks that mix two shapes, at 4,000 to 20,050 nodes. A grid, tree, row or ring had many branches, which were straight or forked, and one-way or two-way.
- `place_more_sensors` against a fresh placement, on 280,000 small networks and 200 towns of 400 nodes. On the small ones, installing a placement's own sensors never asked for another.
- One caller under `stet run`, `stet build --dev` and `stet build`, and on a single core, with links of up to 2^32 - 1 and a clock in nanoseconds. The answers were the same each time. Its `stet test` and `stet release` passed.
- Following the suggestions until there are none.

### For the owner to decide
These follow the documented rules, so they aren't bugs. They're in addition to the five below.

1. **Building on an installed sensor can ask for more digging than ignoring it.** Take seven nodes, all sites, with links 0–1, 0–2, 1–3, 1–5, 2–3, 3–4, 3–6 and 4–6 that take 10, and the start known. A fresh placement is 2, 4. With 3 installed, the sensors are 3, 0, 1, 4, which is three new sites where those two would do. It's rare: it happened in 37 of the small networks, and in one town, by one site. Should the call fall back on the fresh placement's sites when that needs fewer new ones?
2. **Following the suggestions can visit every site and learn nothing.** Take 1,000 nodes in a row, all sites, with links that take 10, a start of 0 and a tolerance of 10. An event at node 500 reads 5000 at sensor 0, which leaves 499, 500 and 501. Measuring at `next` until it's none, as demo/main.stet does, takes 999 more exact readings and leaves the same three. Each suggestion has a `pairs_told_apart` of 0. Should README.md and the demo say when to stop?

## 2027-01-09, at 6b7421c

**No bug found.**

### What was tried
All of it was through a separate program that imports the package, as README.md says to.
- Both placements and both ways to locate, against a brute-force model written for this review, on 20,000 random networks. They had one-way, repeated, looping and zero-time links, many ties, shuffled and repeated sites, and clocks and tolerances at the ends of Int. Every answer matched, including which sensors are dropped, their order, and the suggested site. Locating was compared on networks of up to 12 nodes, and placing on up to 70.
- 4,000 events between whole numbers, on links of up to 2^32 - 1, with each reading as far off as it may be. Adding 1 to the tolerance always kept a position next to the true one.
- Times on 35 shapes of 2,000 nodes, three of 8,000, and five of 200,000 nodes with 200 sites. The slowest call took 24 s, to place sensors among 8,000 nodes. With 25 sensors installed, a placement took at most 1.3 times as long as from nothing.
- Networks of no nodes and of one, each kind of Problem, and README.md's three programs.

### For the owner to decide
README.md or NOTES.md names each of these limits, so they aren't bugs, but each could hurt a user. Links are two-way, and every node is a site unless it says otherwise.

1. **`locate` can name one wrong node for a burst partway along a pipe.** Link 0–1 takes 100 and 0–2 takes 300. With the start known, the placement is sensor 0, and is complete. A burst 100 along 0–2 reads 100 there. At a tolerance of 5, `locate` gives just node 1, on the other pipe, and suggests no further site. `locate_along_links` finds both places. Should it be the call that README.md shows first?
2. **A complete placement can confuse nodes at a real tolerance.** Link 0–1 takes 1000 and 0–2 takes 1001. With the start known, sensor 0 is called complete, but its exact reading of 1000 leaves nodes 1 and 2 at a tolerance of 5. The user has to run README.md's check to learn that. Should placing take a tolerance?
3. **A complete placement can leave a whole pipe to dig.** Link 0–1 takes 100, and a loop from 1 to 1 takes 5000. With the start unknown, sensors 0 and 1 are complete. Readings of 2100 and 2000 leave node 1 and all 4,999 positions of the loop, even at a tolerance of 0. Should a placement list the links on which it can't locate a burst?
4. **No site may be suggested though one would help.** Link 0–1 takes 1000, 0–2 and 1–2 take 100, and 2–3 takes 50. The sites are 2 and 3, the start is 0 and the tolerance is 50. A reading of 640 at 3 gives the stretch 440 to 560 of link 0–1, and no suggestion. A reading of 500 at 2 would cut its 121 positions to 22.
5. **An origin that no sensor hears can pass README.md's tolerance check.** Take three nodes, a link 0–1 that takes 10, sites 0 and 1, and sensor 0. The check's reading for node 2 is `:unreached`, which leaves just node 2, so it counts as pinned down, though an event there would go unnoticed. The placement does list it as `unheard`.
