# Reviews

Each review describes the relay as it was then. Both bugs below have since been fixed.

## 2027-01-08, after `reroute` was added

### Bug: a disconnection overtakes text, if the partner is talking too
**Input.** The backbone is `A B 1`, and ann in A is connected to bob in B. Ann sends 200 `say` lines,
each with 60 bytes of text, and then `hangup` and `quit`, in one write of 13 KB. She closes her
socket without waiting for `bye`. Bob reads at full speed, and answers each `said` with `say ok`.

    ann.sendall(b"".join(b"say %060d\n" % i for i in range(200)) + b"hangup\nquit\n")
    ann.close()
    while (line := bob_lines.readline()).startswith(b"said"):
        bob.sendall(b"say ok\n")

**Right answer.** Bob gets all 200 lines, and then `ended ann`. NOTES.md says that what I say arrives
"whole and in order" (rule 6), and that "a hangup never overtakes text, and nor does a disconnection".

**What it did.** Bob got the first 126 lines and then an ordinary `ended ann`, in 10 runs of 10. The
other 74 were lost, and nothing was logged or told to either caller. It's the same without the
`hangup` and `quit`, and with 127, 500 or 10,000 lines. The text wasn't lost on ann's side: it also
happens when the relay's machine has acknowledged every byte before she closes, and she has nothing
unread. (To see that, pause the relay with SIGSTOP while she sends and closes.) All of it arrives if
bob stays silent, or if ann goes on reading until the relay closes.

### For the owner to decide
Each of these was seen. All but the last are named in NOTES.md or README.md, and look deliberate.
1. **A reserve can hold up a drain** (NOTES.md's open question). With `A B 1`, `A C 1` and `B C 1`, a
   session on A/B, and A/C empty but reserved, `resize A B 0` and `reroute A B` give `moved=0`. The
   ticket asks only for a free circuit on both links, and the answer doesn't say that a reserve was why.
2. **The key can be guessed without limit,** at about 12,000 tries a second from one client. That's
   safe for a random key, but a key may be any 16 characters.
3. **A stranger can keep a caller unreachable, or take its name.** While a ring goes unanswered,
   everyone else gets `busy`, and a ring has no time limit. Once ann disconnects, anyone may be `ann`.
4. **A slow reader keeps its partner from hanging up.** After 560 KB of text to a reader that took
   4 KB a second, a `hangup` took 58 seconds, and the circuit was held meanwhile. A reader that took
   1 KB every second was dropped after 62 seconds, though NOTES.md drops only one that "reads nothing".
5. **An empty line is `bad_command`,** so a stray Enter in `nc` ends the connection and its session.

### Tried, with nothing found
- About 7,500 random calls among hangups, resizes, added links and reroutes on eight backbones, with
  live reserves. A separate model agreed on every route, move and busy count, and on each reserve
  given the loads shown.
- A reroute of 7,467 sessions, which filled the relay, over 2,499 detours. It took 1.2 seconds, the
  sampled sessions still carried text, and every circuit was free once they had ended.
- 100,500 refusals, paged to the end, and 200 pipelined reports of 5,000 links.
- Lines of the largest size, odd text and numbers, a command cut short by a close, one finished after
  two minutes, and 12 MB sent to a late reader before a close, a half-close or `quit`.

Which session a refusal is credited with was only read, and not tried.

## 2027-01-08, a second look at the same code

The bug above is still open. This review looked where that one didn't.

### Bug: a caller that says more lines than it hears falls behind, and can be cut off
**Input.** The backbone is `A B 1`, and ann in A is connected to bob in B. Ann sends 10,000 `say`
lines, each with 1,000 bytes of text, while another thread of hers reads at full speed. Bob answers
each line with two. Neither sleeps or closes.

    Thread(target=ann.sendall, args=[(b"say " + b"x" * 1000 + b"\n") * 10_000]).start()
    Thread(target=ann_lines.readlines).start()
    while bob_lines.readline().startswith(b"said"):
        bob.sendall((b"say " + b"y" * 1000 + b"\n") * 2)

**Right answer.** Bob gets 10,000 lines and ann 20,000, and the session goes on (NOTES.md's rule 6).
Ann keeps up, so bob has no slow partner to wait for. Over a plain socket, it takes 0.3 seconds.

**What it did.** All text stopped within 0.2 seconds. A minute later bob's connection was reset and
ann got `ended bob`, in 6 runs of 6. Bob had got 3,000 to 4,800 lines. Ann had got 2,500 to 4,800,
about one for each that bob heard, and the rest of his answers were lost. The log blamed a peer that
"didn't read anything".

NOTES.md does drop a caller that reads nothing for a minute. But bob stopped reading only because he
was stuck in a write: the relay had left megabytes of his input unread while he was still reading.
The same text passes in 0.2 seconds if he answers with one line of 2,000 bytes. It also fails with
200,000 lines of 60 bytes and three answers to each. With 5,000 of the long lines, it finished.

**It also shows as a delay, with a caller that never stops reading.** Ann sends 1,000-byte lines as
fast as she can, and bob reads a steady 100 KB a second. From another thread, he sends 5,000 lines of
`say hi` (35 KB) and `hangup`. Ann reads at full speed, but they took 59 seconds to reach her, and
the circuit was held meanwhile. With ann silent, they took 0.07 seconds.

### For the owner to decide
Each of these was seen.
1. **A mean length can be far longer than any session, and close an empty link to detours.** NOTES.md
   doesn't say what happens when no session started or ended in the periods covered. Take `X Y 100`,
   `A B 10` and `B C 10`, with `--window 30s`, and connect 100 pairs between X and Y at the start.
   At 32 seconds, one pair is blocked on A/B, which is drained and then brought back. At 33, A/B shows
   `busy=0 reserve=10 mean_length_s=3003.762 load=100.00`. Pairs between A and C were refused at 37
   and 45, though both their links were empty.
2. **A stranger can keep the operator out.** Attached callers may be silent for ever, and one client
   may take every connection (512, with `STET_MEMORY=64M`). The operator still got `relay_full` 70
   seconds later. A session under way carried on.
3. **`say` passes on control characters that aren't ASCII,** as README.md allows. With U+0085 or
   U+2028 before `ended ann`, a client that splits on Unicode's line ends would see a forged notice.
   U+009B, which begins an escape sequence on some terminals, passes too.

### Tried, with nothing found
- Which session a refusal is credited with, on the built relay and the real clock. A separate model
  followed about 6,600 random calls on twelve backbones, among hangups and resizes, with redials from
  either end and tries after the 10 seconds. It agreed on `protected`, `redial` and `free` in all 561
  refusals, which had 212 credits. Their prices, and both loads at every update, agreed to within
  rounding and timing.
- Backbone and key files through links and pipes, and with CRLF. A backbone with a byte order mark,
  and one that is empty, a folder or not UTF-8. The backbone as the key. Windows from 1 second to 292
  years.
- 4,800 links added in one write, which took 3 seconds and didn't hold up a session's text.
- Floods of `report` and `cities` at the largest size, and 300 clients that never read their reports,
  with 128 MB of memory. A session's text took 15 ms at most.
- Text that looks like HTTP, text arriving while half a line is typed, a hangup under a flood, a
  200 MB echo, and a stop during a session with a restart on the same port.
