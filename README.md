# Who Shares the Buffering
A live lecture keeps freezing, and the support desk needs to know whose problem it is. This server
collects video players' reports over UDP, and tells staff the smallest descriptions, such as one
campus and one delivery server, that account for the stalls.

## Running it
    stet build
    tmp/main --reports 127.0.0.1:9000 --staff 127.0.0.1:9001

`--window` is how long a report counts (5m, from 1s to 1h), and `--min-audience` is the fewest
viewers that a blamed group may have (10). Nothing is saved. There's no sign-in, so keep the staff
address off the students' network.

To try it, play 40 viewers from bash, and then ask why they stall:

    for i in {1..10}; do
      echo "report a$i 1 north edge-1 laptop 720p 10 0 0" >/dev/udp/127.0.0.1/9000
      echo "report b$i 1 north edge-2 laptop 720p 6.5 3.5 0" >/dev/udp/127.0.0.1/9000
      echo "report c$i 1 south edge-1 laptop 720p 4 0 6" >/dev/udp/127.0.0.1/9000
      echo "report d$i 1 south edge-2 laptop 720p 10 0 0" >/dev/udp/127.0.0.1/9000
    done
    exec 3<>/dev/tcp/127.0.0.1/9001; echo why >&3; sed '/^end$/q' <&3

The answer is:

    last 300s: 40 viewers, 10 affected, stalled 35 of 340 s (10.3%)
    1. network=north server=edge-2: 10 viewers, 10 affected, stalled 35 of 100 s (35.0%)
       compared with: 30 viewers, 0 affected, stalled 0 of 240 s (0.0%)
    rest: 30 viewers, 0 affected, stalled 0 of 240 s (0.0%)
    end

## For players
Send one datagram every ten seconds or so. There's no reply.

    report VIEWER SEQUENCE NETWORK SERVER DEVICE QUALITY WATCHED STALLED PAUSED

- The five names are 1 to 64 visible ASCII characters, and case matters. Keep VIEWER the same when
  the page is reloaded, or one person becomes several.
- SEQUENCE is a number under 2^64 that the viewer hasn't used lately, such as the time in
  milliseconds. A report is ignored as a *repeat* if one in the window has the same viewer, sequence
  and attributes, and the same watched and stalled milliseconds. PAUSED plays no part. So a player
  that counts from 1 again after a reload is still heard, but a new report that matches in all of
  those can't be told from a repeat, and is lost.
- The times are seconds since the previous report, such as `8` or `1.25`, and don't overlap.
  WATCHED and STALLED may add up to 600, and PAUSED has to be under 2^32. If an attribute changed
  meanwhile, send a report for each part, each with its own SEQUENCE.

## For staff
Connect over TCP, and send a command on each line. `status` counts the datagrams that were accepted,
repeated, malformed or dropped for lack of room. `why` and `surge` each list up to five groups.

- Ask `surge` when complaints have just begun, or to see whether a mend worked. It tells what has
  just gone wrong from what was already bad and what is over.
- Ask `why` for who had the worst of the whole window, strongest first within each look. It has more
  reports to go on, so it's better at a small or fitful fault, and it can blame a quality that
  players switched to.

### `why`
A viewer is left out of the whole answer, totals included, while their watched and stalled time in
the window, over all of their streams, is more than twice the window plus 600 s. The answer then has
`note: left out 1 viewer with impossible times`. Their reports are still accepted, and `status`
counts them.

While any report that `status` counts as `no_room` arrived less than one window ago, the answer has
`note: reports were dropped for lack of room, so viewers may be missing`. While a malformed datagram
whose first word is `report` arrived less than one window ago, it has
`note: some reports were malformed, so viewers may be missing`. Notes come just before `end`: first
any about the list or the rest, then who was left out, then these two in that order.

Each network, server, device and quality, and each pair of them, is compared with everyone else.
The strongest group is listed, its time is set aside, and the search repeats on the remainder. A
viewer is *affected* if they stalled for at least 1% of their time, and at least the average share
among those being compared. On the *first look*, a group is blamed only if all of these hold:

- It has the minimum audience, among what earlier groups left.
- It stalled for at least 1% of its time, and at least 1.25 times everyone else's share.
- Half of its viewers are affected, or as many as the minimum audience.
- It has too many affected viewers for that to be *luck*. A larger share of its viewers are affected
  than of everyone else's, and those counts are far likelier if each side has its own chance of
  being affected than if they have the same one. That likelihood ratio has to be at least 100 times
  the number of groups in the remainder, whatever their size.
- That isn't down to *unequal times*, since how long someone watched changes their chance of being
  affected. Either its *clearness*, as defined below, is at least `ln(100 × groups)`, where `groups`
  is that number of groups. Or else it still passes the test for luck when its count of affected
  viewers is divided by `2 × longer` and rounded down. `longer` is its time per viewer over everyone
  else's time per viewer, or 1 if that's less than 1.

If no group in the remainder meets those, there's a *second look*, for an outage that hits most
viewers. A viewer is *spared* if their share of stalled time is less than half of the whole
remainder's. As for *affected*, one who is on both sides is judged on each by their time there. The
second look blames a group only if all of these hold:

- It has the minimum audience, and stalled for at least 1% of its time.
- It stalled for a larger share of its time than everyone else.
- At most half of its viewers are spared.
- It passes the tests for luck and for unequal times, with "not spared" in place of "affected".

Such a group has a line like `spared: 0 of these viewers, 90 of the others` under `compared with`.

If that finds no group either, there's a *third look*, for viewers who are far worse off than the
many with brief stalls. A viewer is *badly hit* if they stalled for at least 50% of their time on
that side. If no group is found at that bar, it's lowered to 25%, and then to 10%. The third look
blames a group only if both of these hold:

- It meets the first look's first four conditions, with "badly hit" in place of "affected".
- Its clearness is at least twice `ln(100 × groups)`.

Such a group has a line like `stalling for 50% or more: 20 of these viewers, 0 of the others` under
`compared with`. After any look, the next round starts with the first look again.

A group's *strength* is `gap² × a × b / (a + b)`, where `gap` is its share of stalled time less
everyone else's, and `a` and `b` are the two sides' watched and stalled time. So it falls if a group
takes in healthy viewers, or leaves out stalling ones. A pair's strength is divided by 1.1, so it's
listed only if it's a tenth stronger than every single attribute that could be blamed on that look.
If another description is as short and covers exactly the same playback, it's named too.

A group's *clearness* is its strength, never divided by 1.1, over the remainder's *noise*. It's the
square of the gap in standard errors. For the noise, take each *stream*, which is one viewer with
one set of reported attributes, and square the difference between its stalled time and what it would
have at the remainder's share. Add those up, and divide by the remainder's watched and stalled time.
With no noise, any gap is clear enough.

A description has two attributes at most, so one more line can narrow the blame within a group:

    1. network=north server=e2: 100 viewers, 60 affected, stalled 240 of 1000 s (24.0%)
       compared with: 600 viewers, 0 affected, stalled 0 of 6000 s (0.0%)
       mostly device=tv: 60 viewers, stalled 240 of 600 s (40.0%)

A *part* is the time credited to the group that has one further attribute, and its viewers are those
who watched or stalled in it. It may be blamed only if all of these hold, on the exact times:

- It has more than half of the group's stalled time.
- At least a fifth of the group's watched and stalled time is outside it.
- Its share of stalled time is at least three times that of the group's other time.
- It has the minimum audience, as anything that's blamed must.

The `mostly` line names the one of those with the highest share of stalled time, or on a tie the
first in alphabetical order. If there's none, there's no line. It follows the group's other lines,
and its seconds are among the group's own. It takes no place in the list, and `rest` never has one.

An empty list doesn't show that everyone is hit alike. The three looks can still miss:

- An outage that spares too few viewers to rule out luck. Two campuses of 400 that stall for 30% are
  named beside 11 healthy viewers, and not beside 10.
- A group that's only a little worse while nobody is spared, such as a server at 22% beside one at
  20%.
- A group that's no worse than everyone else, because a few of those are far worse. A server's 100
  viewers at 10% are missed beside 90 who are fine and 10 who are wholly frozen.
- A group whose worst viewers are on the same side of every bar as many ordinary ones, such as half
  of a campus at 9% beside many others at 4%, or at 45% beside many at 25%.
- A group with too few badly hit viewers, such as 9 frozen ones of 40.
- A mild fault, when everyone else has only just joined or a few frozen viewers add to the noise.
- A fault that's outweighed by false times, from a player who stays within the limit on a viewer's
  time or from a forger who makes up viewers.

And counts can't always settle luck. When everyone stalled alike, a group was still listed in about
1 made-up lecture in 100, and in up to 5 with many campuses, of which some had just joined. It can
be more often if viewers' times are spread very differently in a group than outside it.

### `surge`
`surge N` splits the window in two periods. A report is *recent* if it arrived less than N seconds
ago, and otherwise *earlier*. N is digits only, at least 1 and less than the window, and plain
`surge` means `surge 60`. An N that's shorter than the time between a player's reports misses some
viewers.

To try it, start a fresh server. Here one server fails, one is mended and one network is always
poor:

    play() {  # VIEWER SEQUENCE NETWORK SERVER WATCHED STALLED
      for i in {1..20}; do
        echo "report $1$i $2 $3 $4 laptop 720p $5 $6 0" >/dev/udp/127.0.0.1/9000
      done
    }
    play a 1 north e1 10 0; play b 1 mobile e1 9 1; play c 1 north e2 10 0; play d 1 north e3 8 2
    sleep 10
    play a 2 north e1 10 0; play b 2 mobile e1 9 1; play c 2 north e2 7 3; play d 2 north e3 10 0
    exec 3<>/dev/tcp/127.0.0.1/9001; echo surge 5 >&3; sed '/^end$/q' <&3

The answer is:

    last 5s: 80 viewers, 40 affected, stalled 80 of 800 s (10.0%)
       earlier: 80 viewers, stalled 60 of 800 s (7.5%): steady
    1. server=e2: 20 viewers, 20 affected, stalled 60 of 200 s (30.0%)
       compared with: 60 viewers, 20 affected, stalled 20 of 600 s (3.3%)
       earlier: 20 viewers, stalled 0 of 200 s (0.0%): worse
    2. network=mobile: 20 viewers, 20 affected, stalled 20 of 200 s (10.0%)
       compared with: 40 viewers, 0 affected, stalled 0 of 400 s (0.0%)
       earlier: 20 viewers, stalled 20 of 200 s (10.0%): steady
    3. earlier server=e3: 20 viewers, 20 affected, stalled 40 of 200 s (20.0%)
       compared with: 20 viewers, 0 affected, stalled 0 of 200 s (0.0%)
       since: 20 viewers, stalled 0 of 200 s (0.0%): better
    rest: 20 viewers, 0 affected, stalled 0 of 200 s (0.0%)
       earlier: 20 viewers, stalled 0 of 200 s (0.0%): steady
    end

The recent time is searched first, just as `why` searches the window. While there's room in the
list, what remains of the earlier time is searched next, and those groups are marked `earlier`. The
recent time isn't searched again after that. Each group sets aside its remaining time in both
periods. Its usual lines, `mostly` included, are about the period in which it was found, and its
last line, `earlier:` or `since:`, is about the other. The first line and `rest` are about recent
time, and each has an `earlier:` line.

Each of those added lines ends with the first *trend* that fits the exact shares of stalled time:

- `can't tell`: either period has less than the minimum audience.
- `worse`: the recent share is at least 1%, and at least twice the earlier one.
- `better`: the earlier share is at least 1%, and at least twice the recent one. But it's
  `can't tell` unless viewers who stayed have at least half of that line's earlier stalled time.
- `steady`.

A viewer *stayed* if they watched or stalled in the same line's recent time: everyone's, the group's
or the rest's. So one who moved to another server stayed for the first line, but not for the server
that they left. One who has only paused didn't stay. One who gave up during the recent period did,
so ask again with a shorter N if that's in doubt.

Players lower their quality after a stall. So all of a viewer's time counts under their *starting
quality*, which is that of their first report to arrive, among those in the window with any watched
or stalled time. That goes for a `mostly` line too. Their other attributes stay as reported. This
misses two things:

- A step down from before the window. Those viewers start at the lower quality, which can be blamed.
- A switch to a broken quality. Its stalls count under the quality that the viewer started with.

`surge` also misses a recent fault that was hidden by a group that's listed as `earlier`, since the
recent time isn't searched again once that group is set aside. The fault stays in the rest, even
where the note says that no group stands out there.

The same viewers are left out as for `why`, judged on the whole window, and the notes are the same.
The note about the list or the rest goes by the rest's recent time.

## What's proved, and what's tested
The proofs show that the counts are right and that the rules above are followed. They don't show
that a blamed group is really at fault.

Each stage below is proved for any input, provided that it finishes. Overflow is checked at run
time, where a failure would lose one datagram or one answer.

**Reading a datagram**
- It's read as a report exactly when it has the format above, and reading it never panics.
- Each field is what the player sent, to the millisecond. So a pause adds to neither time.
- Each report that's read is passed on to the window unchanged, unless memory is short. Nothing else
  is passed on.

**The window**
- A repeat of a report in the window adds no viewer and no time. Any other report is added once,
  with its own times, unless the limit on streams or on a stream's reports has been reached.
- The audience has each viewer once, and only if they watched or stalled in the window. Each of
  their streams is there, with exactly the time of its reports in the window.
- Just the viewers with impossible times are kept out of the search, and they're counted exactly.
  That they leave no other trace in the answer is only tested.
- A datagram that the collector reads is counted as dropped exactly when it's a report that found no
  room. The latest drop is remembered for one window. That the answer then warns of it is only
  tested.
- A datagram is noted as a malformed report exactly when it can't be read and its first word is
  `report`. The latest is remembered for one window, and again the warning is only tested.
- Clearing out a stream's old reports keeps exactly those in the window, and changes no other
  stream. That every old report gets cleared out is only tested.

**The search**
- A group is credited with exactly the stalled time that fits it and no group above it. The groups
  and the rest add up to the total.
- Every count is exact: the viewers, the affected, spared and badly hit viewers and the times, for
  everyone, each group, those it's compared with, and the rest.
- A blamed group has at least the minimum audience, counting only viewers who watched or stalled in
  it. It stalled for a larger share of its time than those it's compared with, taken together. On
  the second look, the difference may be tiny.
- It meets the other conditions of its look, apart from the likelihood ratio and unequal times or
  clearness. So it has a larger share of affected, not spared or badly hit viewers than everyone
  else.
- The listed group is the strongest that passes its look. A look or a bar is used only if no group
  passes those before it, and the list stops short of five only if none passes any. This relies on
  the tests for luck and unequal times, the clearness and the strength, and it's only tested that
  those follow the formulas above.
- The part on a `mostly` line has exact viewers and times, from just the time credited to its group.
  It meets the four conditions above, and stalled for a larger share of its time than its group did,
  and than those whom the group is compared with.
- No other part that meets those conditions has a higher share, and a group has no part blamed only
  if none meets them. This holds in `surge` too, for the period in which the group was found.
- A group's or a part's description has the whole of each of its names, and only visible ASCII and
  spaces.

**`surge`**
- Each report in the window counts in exactly one period, with its own times. The audience is
  everyone who watched or stalled in the window.
- Just the viewers with impossible times in the whole window are left out, and they're counted
  exactly.
- All of a viewer's time counts under their starting quality, and no time or other attribute is
  changed.
- In each period, a group is credited with exactly the watched and stalled time that fits it and no
  group above it, and the groups and the rest add up to the total. The counts are exact. That the
  two totals add up to `why`'s is only tested.
- Each group is the one that `why`'s search picks in what's left of its period. So all that's proved
  of a blamed group holds for it, in that period.
- The recent groups come first, and the search leaves a period only when it finds no more there or
  the list has five.
- Each trend follows the rule above, so it's `can't tell` without the minimum audience in both
  periods. It's `better` only if those who stayed in its line have half of its earlier stalled time.

**Only tested**
- That `why` and `surge` count no stream twice when they copy the audience. The exact counts above
  rely on that.
- The code that joins the stages, including which time it takes for a report's arrival and for the
  end of the window.
- The options, reading a command and its N, `status`, and the staff's connections and time limits.
- The order of ties, naming the groups that look alike, and writing the answers.
- Whether the rules find the real fault, which is tried on made-up lectures with known faults, and
  with none.

The tests also compare the window, its two periods, the counts and both whole searches, with their
parts, against plain models. Each threshold for blame or for a trend is tried on both sides of its
limit.

test/memory.stet floods servers that have 24 MB, and checks that they refuse reports, still reply to
staff, never go over the limit, and find room again as reports leave the window.

test/sweep.stet has a sweep refused for lack of memory, and checks that the collector still answers
`status` and that a later sweep frees the old report.

test/run.stet fills the built server to its limit of 200,000 streams, and checks both answers.
Measured by hand at that size, with 30 reports in each stream, each took one or two seconds. The
server peaked at 425 MB for `why`, and 480 MB for `surge`. If every name is different, as in a flood
of forgeries, `why` took up to 8 s and 1.2 GB, and `surge` took up to 11 s and about 100 MB more
than `why` did. Reports may fill half of a smaller memory limit. That can still leave too little for
the search, and both are then refused until enough streams end. Looking for parts adds up to 0.4 s
to those times, and nothing to the peaks.

The system can drop reports before the collector reads them, and neither `status` nor the answer's
warning can know of those. No reports are read while `why` or `surge` copies the audience, so at
200,000 streams and 20,000 reports a second, each `why` lost about 200. A burst can lose some at any
time: of 2,000 reports sent within 7 ms, up to a quarter were lost.
