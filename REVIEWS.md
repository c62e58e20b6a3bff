# Reviews
Both bugs below have since been mended, and so have gaps 11, 12 and 13. The owner has accepted the
other gaps as limits.

## 2027-01-07, at 64cb96b
One bug was found. Everything below was seen in the built server, over UDP and TCP.

### What was tried
- 600 random lectures, against a model written from README.md, with moves between groups, pauses,
  repeats and odd names. `why` and `surge` agreed with it, apart from rounding one 3.25% up.
- Broken and 65,507-byte datagrams, the edges of the limits on numbers and times, expiry, bad
  commands and spans, and several commands in one write.
- 200,000 streams: at 20,000 reports a second, with every name different, and all from one viewer.
  The slowest answer took 5 s.
- Three staff asking while reports arrived, with 24, 64 and 256 MB. The server stayed up and within
  its limit, and counted every report.
- Lectures with no faulty group, in which viewers had watched for different lengths of time.

### Bug: a group is blamed for stalls that hit everyone alike, if the others watched for less time
**Input.** On a fresh server with the default options, 200 viewers on `north` have watched for five
minutes, and 101 on `south` have just joined. On both campuses, one report in ten has a 3 s stall.

    send() { echo "report $1 $2 $3 e1 laptop 720p $((10 - $4)) $4 0" >/dev/udp/127.0.0.1/9000; }
    for v in {1..200}; do for n in {1..30}; do send n$v $n north $(((v + n) % 10 ? 0 : 3)); done; done
    for v in {1..101}; do send s$v 1 south $((v % 10 ? 0 : 3)); done
    exec 3<>/dev/tcp/127.0.0.1/9001; echo why >&3; sed '/^end$/q' <&3

**The right answer** lists no group. The campuses stall for 3.00% and 2.97% of their time, so
neither accounts for the stalls. NOTES.md says that "an outage that hits everyone alike is blamed on
no group", and README.md says that a group isn't blamed for luck.

**The program** sends the desk to the north campus, and `surge` does the same:

    last 300s: 301 viewers, 210 affected, stalled 1830 of 61010 s (3.0%)
    1. network=north: 200 viewers, 200 affected, stalled 1800 of 60000 s (3.0%)
       compared with: 101 viewers, 10 affected, stalled 30 of 1010 s (3.0%)
       spared: 0 of these viewers, 91 of the others
    rest: 101 viewers, 10 affected, stalled 30 of 1010 s (3.0%)
    note: no group that's large enough stands out in the rest
    end

**It's common.** In each of these lectures, every 10 s report had the same one chance in ten of a
3 s stall, and 200 viewers on `north` sent 30 reports each. Each row is 100 lectures, and `why` was
asked.

| The rest of the lecture | Blamed | On the first look | On the second |
|-|-|-|-|
| 100 viewers on `south`, with 30 reports each | nobody | 0 | 0 |
| The same, with 12 each | `network=north` | 2 | 3 |
| The same, with 6 each (they joined a minute ago) | `network=north` | 2 | 44 |
| The same, with 3 each | `network=north` | 9 | 43 |
| The same, with 1 each | `network=north` | 25 | 30 |
| Nobody else, but each player's first report is at `360p` | `quality=720p` | 12 | 41 |

The blamed groups do meet README.md's listed conditions, so mending this will change those too.

### Gaps for the owner to decide
The first is wider than README.md said. README.md or NOTES.md already names the others.

1. **Reports can be lost with no warning, even when nobody asks `why` or `surge`.** Of 2,000 that
   were sent within 7 ms, the system dropped 348 in one run and 515 in another. At an even 20,000 a
   second, it dropped 388 of 2,000,000. `status` had `no_room=0`, and the answer had no note. The
   right server was still blamed. The system's receive buffer was its default of 208 KB.
2. **One player can hide a real fault.** A server's 100 viewers stall for 1 s in 10, beside 100 who
   are fine. One more viewer on the healthy server reports 600 s stalled, and nobody is blamed. Ten
   wholly frozen viewers there do the same, with honest times.
3. **One player can shut everyone out.** After one viewer sent 200,000 different qualities, 220 real
   viewers were dropped. `why` said `no viewers`, with notes on impossible times and dropped reports.
4. **Anyone can get a group blamed.** Ten forged datagrams listed a server that doesn't exist.
5. **`mostly` can rest on one viewer.** In a group of 50, 40 laptops stall for 1.5%, nine TVs never
   stall and one TV is frozen. The line is `mostly device=tv: 10 viewers, stalled 20 of 200 s`.
6. **A group that's too small can get a healthy server blamed.** Nine viewers in an annex and one
   elsewhere listed `server=e2`, whose other 99 viewers never stalled.
7. **`surge` can blame the wrong quality.** When 50 viewers switched to a broken `4k`, it listed
   `quality=720p` as `worse`, though nothing stalled at 720p. `why` named `4k`. After a step down
   from before the window, it blamed `360p`.
8. **`surge` can miss a fault that's going on now.** With an annex listed as `earlier`, a server's
   100 stalling viewers stayed in the rest, under the note that no group stands out there.
9. **A wide outage can go unnamed.** Two campuses of 400 at 30%, beside 10 healthy viewers, gave an
   empty list. So did a server at 22% beside one at 20%.
10. **With little memory, staff get no answer.** With 64 MB and 45,000 viewers, most `surge`s and a
    quarter of the `why`s were refused, though every report was accepted.

## 2027-01-07, at 10242f0
A second look at the same code, in places that the first didn't try. One new bug was found, and the
one above is still open. Everything below was seen in the built server.

### What was tried
- 760 random lectures: players who hop between servers, fail over or step down after a stall,
  several faults at once, and a bad fault among ordinary short stalls.
- Running past the window, so that reports expire under load: 200,000 streams for seven minutes, and
  smaller audiences with 64 and 256 MB. Memory leveled off, and no report was refused. A window of
  1h with 30,000 viewers and about 360 reports each was answered in 0.2 s.
- Staff who never read, half-close or hang up in the queue, and 300 connections with 128 files.
- A shutdown with four `surge`s under way, a restart on the same ports, a second collector on a port
  that's taken, and the edges of the options.
- An empty datagram, one from source port 0, and a stream's 4,001st report.

### Bug: a campus with half of its viewers frozen isn't named, if many others have brief stalls
**Input.** On a fresh server with the default options, 20 of the annex's 40 viewers are wholly
frozen. Of 1,000 on `north`, 400 stall for 0.4 s. Everyone has played for the same 10 s.

    send() { echo "report $1 1 $2 e1 laptop 720p $3 $4 0" >/dev/udp/127.0.0.1/9000; }
    for v in {1..600}; do send n$v north 10 0; done
    for v in {601..1000}; do send n$v north 9.6 0.4; done
    for v in {1..20}; do send a$v annex 10 0; send frozen$v annex 0 10; done
    exec 3<>/dev/tcp/127.0.0.1/9001; echo why >&3; sed '/^end$/q' <&3

**The right answer** lists `network=annex` first. It has four times the minimum audience, and stalls
for 50% of its time against 1.6%. With 4% of the viewers, it has 56% of the stalled time and every
frozen viewer, which can't be luck. SPEC.md asks for the descriptions that account for the stalls,
and this is none of the four cases that README.md says both looks can miss.

**The program** names nobody, and nor does `surge`. With 0.3 s in place of 0.4, both name the annex.

    last 300s: 1040 viewers, 420 affected, stalled 360 of 10400 s (3.5%)
    rest: 1040 viewers, 420 affected, stalled 360 of 10400 s (3.5%)
    note: no group that's large enough stands out in the rest
    end

- If the same reports came 3 s before, but with the annex healthy, `surge 2` lists only
  `earlier network=north`, as `steady`. The annex, which has just gone from 0% to 50%, isn't named.
- Beside 10,000 on `north`, of whom 4,000 stall for 0.15 s, `why` has no group and no note either.

**It's common.** These lectures had 3,000 viewers besides the annex, and everyone sent 30 reports.
The frozen viewers stalled for all five minutes, and all the others had the same chance of an
ordinary stall. Each row is 20 lectures, and `why` was asked.

| Ordinary stalls | Frozen in the annex | Nobody was named |
|-|-|-|
| None | 20 of 40 | 0 |
| 1 s, in one report of 10 | 20 of 40 | 0 |
| 2 s, in one report of 10 | 20 of 40 | 14 |
| 3 s, in one report of 10 | 25 of 100 | 18 |
| 4 s, in one report of 50 | 12 of 40 | 19 |
| 4 s, in one report of 50 | 15 of 100 | 20 |

The answers do follow README.md's test for luck, so mending this will change that too.

### More cases of the earlier bug
It doesn't need anyone to have joined late. Here 400 viewers sent 30 or 12 reports each, and every
report had the same one chance in ten of a 3 s stall.

- Players start at `1080p`, and drop to `360p` at their first stall. `why` blamed a group in 18 of
  40 lectures, mostly `quality=1080p`, once at 3.1% against 3.0%. `surge` blamed none.
- Each report comes from `e1` nine times in ten, and otherwise from `e2`. Both commands blamed a
  group in 23 of 30 lectures.

Unequal watching times can also hide a fault. 300 viewers who had just joined stalled for 32% of
their time, beside 1,000 who had stalled for 1% of five minutes, and `why` named nobody.

### More gaps for the owner to decide
The numbers go on from the list above. Each follows from rules that README.md gives.

11. **A whole campus can be missing with no note.** 100 stalling viewers on `Zürich` were refused
    for the name, and `why` showed a healthy lecture. Only `status` told of them. A time such as
    `1e-7` or `0,5` is refused in the same way.
12. **Players that count from 1 again after a reload lose their stalls.** A server's 100 viewers did
    so, and stalled for 80% of the next six reports. Those were taken for repeats, though their
    times differed, and `why` said `0 affected`.
13. **`surge` says `better` when the viewers who stalled give up.** Half of a server's 100 viewers
    stalled for 80% and then stopped reporting. The line was `since: 50 viewers, stalled 0 of 500 s
    (0.0%): better`, just as if it had been mended.
14. **One person can be an audience.** A stalling player that took a new VIEWER on each of ten
    reloads got its campus blamed, where the other 20 viewers were fine.
15. **One stray report removes `can't be told apart from`.** `south` had `e2` to itself, and both
    were named. After one more millisecond was watched on `north e2`, only `network=south` was.
16. **After a restart, `why` still says `last 300s`,** though it has only the moments since. Nothing
    tells staff that the rest of the window is missing.
