# Notes

## Open questions about the spec
1. Should a refusal between cities whose link was added since the last update last at most the
   window? Rule 18 is taken to be about the mean lengths that a link gets at an update. An added
   link has none yet, so for now such a refusal lasts the whole backbone's mean, however long that
   is, as one does between cities with no link. It affects only `protected`, and no reserve.

## Rules that must always hold
1. A link never carries more sessions than it has circuits, which are the larger of its target and
   its busy count. No new session, and no move, puts a link over its target.
2. A detour is granted only if both of its links keep their reserves free afterward, within their
   targets. That goes for a session that is moved too.
3. Changing a reserve never cuts off a session already under way.
4. A direct caller is never turned away while the link has a free circuit. A link at or over its
   target has none.
5. When a session ends, however it ends, its circuits are free again, except that a link that is over
   its target gives the circuit up.
6. What I say reaches only the caller whom I asked for, whole and in order, before my hangup or my
   close does.
7. The report lists each refusal that it keeps once, and never credits one direct session to two.
8. After every update or resize, each link's reserve is the one that suits its target and the larger
   of its two loads, so it's never less than the whole window alone would give.
9. An update, even one that fails, never cuts off or moves a session under way.
10. A resize never cuts off or moves a session, and changes no measurement and no other link.
11. Only a connection that gave the key can add a link, change a target or move a session.
12. The key is never shown or logged.
13. No city is added, no link is removed, and the backbone file is never written.
14. Only a reroute moves a session. It never cuts one off, and loses none of its text.
15. A session holds circuits on just its present route, which joins its two cities.
16. A reroute changes no total, measurement, reserve or target. It records no refusal, and credits
    none.
17. While my partner and I both keep up our reading, neither is cut off, however much we say.
18. A link never borrows a mean length longer than the window.

## Other rules
- Both callers have to ask. The first `call` only rings, and a route is chosen when the other caller
  asks back.
- Two cities with no link may use a detour. It has to leave the reserves free like any other, though
  the pair has no other route. Two callers in one city use no circuit.
- Each link has its own reserve, whatever the other link's price, and however long the detour's
  cities usually talk. So a price over a half on either link refuses a detour, even if the two add
  up to less than one.
- Of several detours, the one with the most unreserved circuits free on its tighter link is taken or
  refused. A tie goes to the city whose name sorts first.
- Unless a reroute moves it, a session stays on its route, even if its direct link comes free.
- A reroute tries each session against the circuits as the earlier moves left them. It doesn't go
  back to a session that a later move made room for, though a second reroute would. A session that
  moves to its own link may take a reserved circuit there, like any direct caller.
- Pending refusals are counted against a link's free circuits when the whole reroute is over. So a
  circuit that one move takes and a later one gives back costs no refusal its `pending`.
- Reserves are zero until the first update, which is 10 seconds after the start by default.
- An update that panics is logged and dropped, and later updates still run. The period that it would
  have closed runs on until the next one.
- A mean length is the time in sessions during the periods that it covers, over the number that
  started or the number that ended, whichever is larger. Sessions still under way count. A link with
  no session of its own in those periods uses the whole backbone's mean over the same periods, or
  the window's length if that's less.
- A refused detour is taken to last its cities' mean length over the whole window. If they have no
  link, or one that was added since the last update, that's the whole backbone's mean.
- A pair that asks again within 10 seconds of being turned away is redialing. It's routed as usual,
  but isn't counted as an arrival in either load.
- A run of tries stands for one session, so only one of its refusals can be credited. That is the
  first whose detour would have fitted, had the earlier refusals been granted. If a redial then
  gets that very detour, the refusal protects nobody from then on.
- A caller that reconnects with the same name and city is the same caller. A pair is the same two
  callers, whichever of them rings, even if they called others in between. So a load generator should
  use new names for each new arrival. Only the latest 100,000 pairs that were turned away are
  remembered.
- The latest 100,000 refusals are kept. The totals cover all of them.
- Anyone who can reach the port may attach, or read the report.
- The key is case-sensitive, and its file is read once, at the start. The white space that may
  surround it there is spaces, tabs, line ends and form feeds.
- After `operator`, any one word but the key is `wrong_key`, even if it couldn't be a key, and even
  from an operator. No word, or several, is `bad_command`. Wrong tries aren't limited.
- An added link's first period runs from when it was added to the next update, however short that is.
  A pair that was turned away just before, and is still redialing, isn't an arrival on it.
- A refusal that a resize or a reroute turned to `none` stays so if the link has room again, and is
  still the only one of its run of tries that could be credited.
- The report names cities and session numbers, and never callers.
- Names are case-sensitive.
- The white space of a blank line is spaces, tabs, carriage returns and form feeds, as between a
  command's words. Like any line, a blank one ends a silence, and may have up to 4,096 bytes.
- A caller has one ring at a time, and is `busy` until it answers or declines. A ring has no time
  limit, and calling someone else declines it. A caller that is ringing or in a session is `busy`
  too, and so is your own name.
- When a caller has 16 KB waiting to be sent, nobody can ring it, and its partner's input waits. Its
  own text, hangup and close don't wait for what it has yet to read. Only if replies bring that to
  32 KB does its input wait, from the next line that needs an answer. A `say` outside any call never
  waits, so a caller that is still answering when its session ends can read on to `ended`.
- A hangup never overtakes text, and nor does a disconnection. So a slow reader keeps the circuits
  until it has caught up.
- When a caller has closed, all of its commands that reached the relay are still carried out, and
  its output is discarded. It keeps its name until then.
- A caller is dropped once its connection has accepted none of its waiting output for 60 seconds,
  even if it's talking. That is the limit of rules 6 and 17. A connection that is silent for 60
  seconds before it attaches or gives the key is dropped too. An attached caller or an operator may
  be silent for ever.
- Stopping the relay ends every session.
