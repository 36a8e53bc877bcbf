# Reviews

## 2027-01-08, after `reroute` was added

### Bug: a disconnection overtakes text, if the partner is talking too
**Input.** The backbone is `A B 1`, and ann in A is connected to bob in B. Ann sends 200 `say` lines,
each with 60 bytes of text, and then `hangup` and `quit`, in one write of 13 KB. She closes her
socket without waiting for `bye`. Bob reads at full speed, and answers each `said` with `say ok`.

    ann.sendall(b"".join(b"say %060d\n" % i for i in range(200)) + b"hangup\nquit\n")
    ann.close()
    while (line := bob_lines.readline()).startswith(b"said"):
        bob.sendall(b"say ok\n")

**Right answer.** Bob gets all 200 lines, and then `ended ann`. NOTES.md says that what I say arrives
"whole and in order" (rule 6), and that "a hangup never overtakes text, and nor does a disconnection".

**What it did.** Bob got the first 126 lines and then an ordinary `ended ann`, in 10 runs of 10. The
other 74 were lost, and nothing was logged or told to either caller. It's the same without the
`hangup` and `quit`, and with 127, 500 or 10,000 lines. The text wasn't lost on ann's side: it also
happens when the relay's machine has acknowledged every byte before she closes, and she has nothing
unread. (To see that, pause the relay with SIGSTOP while she sends and closes.) All of it arrives if
bob stays silent, or if ann goes on reading until the relay closes.

### For the owner to decide
Each of these was seen. All but the last are named in NOTES.md or README.md, and look deliberate.
1. **A reserve can hold up a drain** (NOTES.md's open question). With `A B 1`, `A C 1` and `B C 1`, a
   session on A/B, and A/C empty but reserved, `resize A B 0` and `reroute A B` give `moved=0`. The
   ticket asks only for a free circuit on both links, and the answer doesn't say that a reserve was why.
2. **The key can be guessed without limit,** at about 12,000 tries a second from one client. That's
   safe for a random key, but a key may be any 16 characters.
3. **A stranger can keep a caller unreachable, or take its name.** While a ring goes unanswered,
   everyone else gets `busy`, and a ring has no time limit. Once ann disconnects, anyone may be `ann`.
4. **A slow reader keeps its partner from hanging up.** After 560 KB of text to a reader that took
   4 KB a second, a `hangup` took 58 seconds, and the circuit was held meanwhile. A reader that took
   1 KB every second was dropped after 62 seconds, though NOTES.md drops only one that "reads nothing".
5. **An empty line is `bad_command`,** so a stray Enter in `nc` ends the connection and its session.

### Tried, with nothing found
- About 7,500 random calls among hangups, resizes, added links and reroutes on eight backbones, with
  live reserves. A separate model agreed on every route, move and busy count, and on each reserve
  given the loads shown.
- A reroute of 7,467 sessions, which filled the relay, over 2,499 detours. It took 1.2 seconds, the
  sampled sessions still carried text, and every circuit was free once they had ended.
- 100,500 refusals, paged to the end, and 200 pipelined reports of 5,000 links.
- Lines of the largest size, odd text and numbers, a command cut short by a close, one finished after
  two minutes, and 12 MB sent to a late reader before a close, a half-close or `quit`.

Which session a refusal is credited with was only read, and not tried.
