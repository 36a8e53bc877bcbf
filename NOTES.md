# Notes

## Open questions about the spec
- **Does "ask for each other" need both callers?** Here it does. The first `call` only rings, and a
  route is chosen when the other caller asks back.
- **May two cities with no link between them be connected?** Yes, through one other city. That is a
  detour like any other, so it has to leave the reserves free, though the pair has no other route.
- **May two callers in one city be connected?** Yes, and they use no circuit.
- **Who may attach, or read the report?** Anyone who can reach the port. The spec has no accounts.

## Rules that must always hold
1. A link never carries more sessions than it has circuits.
2. A detour is granted only if both of its links keep their reserves free afterward.
3. Changing a reserve never cuts off a session already under way.
4. A direct caller is never turned away while the link has a free circuit.
5. When a session ends, however it ends, its circuits are free again.
6. What I say reaches only the caller whom I asked for, whole and in order.
7. The report lists every refusal once, and never credits one direct session to two of them.
