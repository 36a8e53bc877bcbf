# Notes

## Rules that must always hold
1. A link never carries more sessions than it has circuits, which are the larger of its target and
   its busy count. No new session, and no move, puts a link over its target.
2. A detour is granted only if both of its links keep their reserves free afterward, within their
   targets. That goes for a session that is moved too.
3. A session under way is never cut off by a change of reserve, a resize, a reroute or an update,
   even one that fails. Only a reroute moves it, and that loses none of its text.
4. A direct caller is never turned away while the link has a free circuit. A link at or over its
   target has none.
5. A session holds circuits on just its present route, which joins its two cities. However it ends,
   they're free again, except that a link that is over its target gives the circuit up.
6. What I say reaches only the caller whom I asked for, whole and in order, before my hangup or my
   close does. Neither of us is cut off, however much we say. The limit is that a caller that
   accepts none of its waiting output for 60 seconds is dropped, even if it's talking.
7. The report lists each refusal that it keeps once, and never credits one direct session to two.
8. After every update or resize, each link's reserve is the one that suits its target and the larger
   of its two loads, so it's never less than the whole window alone would give.
9. At an update, a link never borrows a mean length longer than the window.
10. Only a connection that gave the key can add a link, change a target or move a session. The key
    is never shown or logged.
11. An operator's command changes only what it's for. A resize changes no measurement and no other
    link. A reroute changes no total, measurement, reserve or target, and records and credits no
    refusal. Neither adds a city, removes a link or writes the backbone file.

## Other rules

### Routes
- Two cities with no link may use a detour. It has to leave the reserves free like any other, though
  the pair has no other route. Two callers in one city use no circuit.
- A price over a half on either link refuses a detour, even if the two add up to less than one.
- Of several detours, the one with the most unreserved circuits free on its tighter link is taken or
  refused. A tie goes to the city whose name sorts first.
- A reroute tries each session against the circuits as the earlier moves left them. A session that
  moves to its own link may take a reserved circuit there, like any direct caller.

### Measurements
- When an update is dropped, the period that it would have closed runs on until the next one.
- A mean length divides by the number of sessions that started or the number that ended, whichever
  is larger, and counts the time of those still under way. A borrowed one covers the same periods as
  the load that it's for.
- An added link's first period runs from when it was added to the next update, however short that is.
  A pair that was turned away just before, and is still redialing, isn't an arrival on it.

### Refusals and redials
- A refusal between cities with no link, or with one added since the last update, lasts the
  backbone's whole mean length, even if that's longer than the window.
- A pair that asks again within 10 seconds of being turned away is redialing. It's routed as usual,
  but isn't counted as an arrival in either load.
- A pair is the same two callers, whichever of them rings, even if they called others in between. A
  caller that reconnects with the same name and city is the same caller. So a load generator should
  use new names for each new arrival. Only the latest 100,000 pairs that were turned away are
  remembered.
- A run of tries stands for one session, so only one of its refusals can be credited. That is the
  first whose detour would have fitted, had the earlier refusals been granted. If a redial then
  gets that very detour, the refusal protects nobody from then on.
- Pending refusals are counted against a link's free circuits when the whole reroute is over. So a
  circuit that one move takes and a later one gives back costs no refusal its `pending`.
- A refusal that a resize or a reroute turned to `none` stays so if the link has room again, and is
  still the only one of its run of tries that could be credited.
- The latest 100,000 refusals are kept. The totals cover all of them.
- Anyone who can reach the port may read the report. It names cities and session numbers, and never
  callers.

### Connections
- Commands, names and the key are case-sensitive.
- A line may end in LF or in CR LF. One that a close cuts short is discarded.
- The white space of a blank line is spaces, tabs, carriage returns and form feeds, as between a
  command's words. Like any line, a blank one ends a silence, and may have up to 4,096 bytes.
- A connection that is silent for 60 seconds before it attaches or gives the key is dropped. An
  attached caller may be silent for ever.
- The key's file is read once, at the start. The white space that may surround the key there is
  spaces, tabs, line ends and form feeds.
- After `operator`, any one word but the key is `wrong_key`, even if it couldn't be a key, and even
  from an operator. No word, or several, is `bad_command`. Wrong tries aren't limited.
- Stopping the relay ends every session.

### Calls and text
- A caller has one ring at a time, and is `busy` until it answers or declines. A ring has no time
  limit, and calling someone else declines it. A caller that is ringing or in a session is `busy`
  too, and so is your own name.
- When a caller has 16 KB waiting to be sent, nobody can ring it, and its partner's input waits. Its
  own text, hangup and close don't wait for what it has yet to read. Only if replies bring that to
  32 KB does its input wait, from the next line that needs an answer. A `say` outside any call never
  waits, so a caller that is still answering when its session ends can read on to `ended`.
- Since a hangup or a close never overtakes text, a slow reader keeps the circuits until it has
  caught up.
- When a caller has closed, all of its commands that reached the relay are still carried out, and
  its output is discarded. It keeps its name until then.
