# Reviews

## 2027-01-07, at 64cb96b
One bug was found. Everything below was seen in the built server, over UDP and TCP.

### What was tried
- 600 random lectures, against a model written from README.md, with moves between groups, pauses,
  repeats and odd names. `why` and `surge` agreed with it, apart from rounding one 3.25% up.
- Broken and 65,507-byte datagrams, the edges of the limits on numbers and times, expiry, bad
  commands and spans, and several commands in one write.
- 200,000 streams: at 20,000 reports a second, with every name different, and all from one viewer.
  The slowest answer took 5 s.
- Three staff asking while reports arrived, with 24, 64 and 256 MB. The server stayed up and within
  its limit, and counted every report.
- Lectures with no faulty group, in which viewers had watched for different lengths of time.

### Bug: a group is blamed for stalls that hit everyone alike, if the others watched for less time
**Input.** On a fresh server with the default options, 200 viewers on `north` have watched for five
minutes, and 101 on `south` have just joined. On both campuses, one report in ten has a 3 s stall.

    send() { echo "report $1 $2 $3 e1 laptop 720p $((10 - $4)) $4 0" >/dev/udp/127.0.0.1/9000; }
    for v in {1..200}; do for n in {1..30}; do send n$v $n north $(((v + n) % 10 ? 0 : 3)); done; done
    for v in {1..101}; do send s$v 1 south $((v % 10 ? 0 : 3)); done
    exec 3<>/dev/tcp/127.0.0.1/9001; echo why >&3; sed '/^end$/q' <&3

**The right answer** lists no group. The campuses stall for 3.00% and 2.97% of their time, so
neither accounts for the stalls. NOTES.md says that "an outage that hits everyone alike is blamed on
no group", and README.md says that a group isn't blamed for luck.

**The program** sends the desk to the north campus, and `surge` does the same:

    last 300s: 301 viewers, 210 affected, stalled 1830 of 61010 s (3.0%)
    1. network=north: 200 viewers, 200 affected, stalled 1800 of 60000 s (3.0%)
       compared with: 101 viewers, 10 affected, stalled 30 of 1010 s (3.0%)
       spared: 0 of these viewers, 91 of the others
    rest: 101 viewers, 10 affected, stalled 30 of 1010 s (3.0%)
    note: no group that's large enough stands out in the rest
    end

**It's common.** In each of these lectures, every 10 s report had the same one chance in ten of a
3 s stall, and 200 viewers on `north` sent 30 reports each. Each row is 100 lectures, and `why` was
asked.

| The rest of the lecture | Blamed | On the first look | On the second |
|-|-|-|-|
| 100 viewers on `south`, with 30 reports each | nobody | 0 | 0 |
| The same, with 12 each | `network=north` | 2 | 3 |
| The same, with 6 each (they joined a minute ago) | `network=north` | 2 | 44 |
| The same, with 3 each | `network=north` | 9 | 43 |
| The same, with 1 each | `network=north` | 25 | 30 |
| Nobody else, but each player's first report is at `360p` | `quality=720p` | 12 | 41 |

The blamed groups do meet README.md's listed conditions, so mending this will change those too.

### Gaps for the owner to decide
The first is wider than README.md said. README.md or NOTES.md already names the others.

1. **Reports can be lost with no warning, even when nobody asks `why` or `surge`.** Of 2,000 that
   were sent within 7 ms, the system dropped 348 in one run and 515 in another. At an even 20,000 a
   second, it dropped 388 of 2,000,000. `status` had `no_room=0`, and the answer had no note. The
   right server was still blamed. The system's receive buffer was its default of 208 KB.
2. **One player can hide a real fault.** A server's 100 viewers stall for 1 s in 10, beside 100 who
   are fine. One more viewer on the healthy server reports 600 s stalled, and nobody is blamed. Ten
   wholly frozen viewers there do the same, with honest times.
3. **One player can shut everyone out.** After one viewer sent 200,000 different qualities, 220 real
   viewers were dropped. `why` said `no viewers`, with notes on impossible times and dropped reports.
4. **Anyone can get a group blamed.** Ten forged datagrams listed a server that doesn't exist.
5. **`mostly` can rest on one viewer.** In a group of 50, 40 laptops stall for 1.5%, nine TVs never
   stall and one TV is frozen. The line is `mostly device=tv: 10 viewers, stalled 20 of 200 s`.
6. **A group that's too small can get a healthy server blamed.** Nine viewers in an annex and one
   elsewhere listed `server=e2`, whose other 99 viewers never stalled.
7. **`surge` can blame the wrong quality.** When 50 viewers switched to a broken `4k`, it listed
   `quality=720p` as `worse`, though nothing stalled at 720p. `why` named `4k`. After a step down
   from before the window, it blamed `360p`.
8. **`surge` can miss a fault that's going on now.** With an annex listed as `earlier`, a server's
   100 stalling viewers stayed in the rest, under the note that no group stands out there.
9. **A wide outage can go unnamed.** Two campuses of 400 at 30%, beside 10 healthy viewers, gave an
   empty list. So did a server at 22% beside one at 20%.
10. **With little memory, staff get no answer.** With 64 MB and 45,000 viewers, most `surge`s and a
    quarter of the `why`s were refused, though every report was accepted.
