# Who Shares the Buffering
A live lecture keeps freezing, and the support desk needs to know whose problem it is. This server
collects video players' reports over UDP, and tells staff the smallest descriptions, such as one
campus and one delivery server, that account for the stalls.

The first three sections are all that the desk needs. After them come [what players
send](#what-players-send), [what's proved](#whats-proved-and-whats-only-tested), [the exact
rules](#the-exact-rules), [their limits](#what-it-can-get-wrong) and [measurements](#measurements).

## Running it
Build the server and start it:

    stet build
    tmp/main --reports 127.0.0.1:9000 --staff 127.0.0.1:9001

In a second terminal, play 40 viewers from bash, and then ask why they stall:

    for i in {1..10}; do
      echo "report a$i 1 north edge-1 laptop 720p 10 0 0" >/dev/udp/127.0.0.1/9000
      echo "report b$i 1 north edge-2 laptop 720p 6.5 3.5 0" >/dev/udp/127.0.0.1/9000
      echo "report c$i 1 south edge-1 laptop 720p 4 0 6" >/dev/udp/127.0.0.1/9000
      echo "report d$i 1 south edge-2 laptop 720p 10 0 0" >/dev/udp/127.0.0.1/9000
    done
    exec 3<>/dev/tcp/127.0.0.1/9001; echo why >&3; sed '/^end$/q' <&3

The answer is:

    last 300s: 40 viewers, 10 affected, stalled 35 of 340 s (10.3%)
    1. network=north server=edge-2: 10 viewers, 10 affected, stalled 35 of 100 s (35.0%)
       compared with: 30 viewers, 0 affected, stalled 0 of 240 s (0.0%)
    rest: 30 viewers, 0 affected, stalled 0 of 240 s (0.0%)
    end

So the trouble is between the north campus and the server edge-2, and everyone else is fine.

There are two options. `--window` is how long a report counts, from 1s to 1h, and it's 5m unless you
set it. `--min-audience` is the fewest viewers that a blamed group may have, and it's 10 unless you
set it. Nothing is saved. There's no sign-in, so keep the staff address off the students' network.

## What to ask
Staff connect over TCP, and send one command on each line.

- Ask `why` to see who had the worst of the whole window. It has more reports to go on than `surge`,
  so it's better at a small or fitful fault, and it can blame a quality that players switched to.
- Ask `surge` when complaints have just begun, or to see whether a mend worked. It compares the last
  60 seconds with the rest of the window, and `surge N` does so for the last N seconds.
- Ask `status` to see whether reports are getting through. It counts the datagrams that were
  accepted, repeated, malformed or dropped for lack of room since the server started.

To try `surge`, start a fresh server. Here one server fails, one is mended and one network is always
poor:

    play() {  # VIEWER SEQUENCE NETWORK SERVER WATCHED STALLED
      for i in {1..20}; do
        echo "report $1$i $2 $3 $4 laptop 720p $5 $6 0" >/dev/udp/127.0.0.1/9000
      done
    }
    play a 1 north e1 10 0; play b 1 mobile e1 9 1; play c 1 north e2 10 0; play d 1 north e3 8 2
    sleep 10
    play a 2 north e1 10 0; play b 2 mobile e1 9 1; play c 2 north e2 7 3; play d 2 north e3 10 0
    exec 3<>/dev/tcp/127.0.0.1/9001; echo surge 5 >&3; sed '/^end$/q' <&3

The answer is:

    last 5s: 80 viewers, 40 affected, stalled 80 of 800 s (10.0%)
       earlier: 80 viewers, stalled 60 of 800 s (7.5%): steady
    1. server=e2: 20 viewers, 20 affected, stalled 60 of 200 s (30.0%)
       compared with: 60 viewers, 20 affected, stalled 20 of 600 s (3.3%)
       earlier: 20 viewers, stalled 0 of 200 s (0.0%): worse
    2. network=mobile: 20 viewers, 20 affected, stalled 20 of 200 s (10.0%)
       compared with: 40 viewers, 0 affected, stalled 0 of 400 s (0.0%)
       earlier: 20 viewers, stalled 20 of 200 s (10.0%): steady
    3. earlier server=e3: 20 viewers, 20 affected, stalled 40 of 200 s (20.0%)
       compared with: 20 viewers, 0 affected, stalled 0 of 200 s (0.0%)
       since: 20 viewers, stalled 0 of 200 s (0.0%): better
    rest: 20 viewers, 0 affected, stalled 0 of 200 s (0.0%)
       earlier: 20 viewers, stalled 0 of 200 s (0.0%): steady
    end

So e2 needs attention now, the mobile network is no worse than it was, and e3's trouble is over.

## Reading an answer
An answer lists up to five *groups*. A group is everyone on one network, server, device or quality,
or on a pair of those. Each group's time is set aside before the next is found, so no stalled second
is blamed twice.

Most lines have the same counts. `10 viewers, 10 affected, stalled 35 of 100 s` says that ten people
played, that all ten stalled noticeably and at least as much as the average, and that 35 of their
100 seconds were stalled. Paused time isn't counted at all.

| Line | What it tells the desk |
|-|-|
| `last 300s:` | This is how the whole audience has done in that time. |
| `1. network=north server=edge-2:` | This group accounts for some of the stalls, so look there. |
| `compared with:` | This is how everyone else did, apart from the groups above. |
| `spared:` | The group is listed because its viewers escaped the stalls less often than the others did. |
| `stalling for 50% or more:` | The group is listed because so many in it stalled that badly. The line may say 25% or 10% instead. |
| `can't be told apart from:` | Another description fits exactly the same playback, so check both. |
| `mostly device=tv:` | Most of the group's stalls are in this part of it, so start there. These seconds are among the group's own. |
| `rest:` | This is the time that no listed group accounts for. |
| `end` | The answer is complete. |

In `surge`, those lines are about the recent time, unless the group is marked `earlier`. It adds
these:

| Line | What it tells the desk |
|-|-|
| `earlier:` | This is how the same group, the whole audience or the rest did before. |
| `3. earlier server=e3:` | This group was found in the earlier time, and its lines are about that time. |
| `since:` | This is how such a group has done in the recent time. |
| `worse`, `better` or `steady` | The share of stalled time has at least doubled, has at least halved, or has done neither. Shares under 1% are too small to matter. |
| `can't tell` | There are too few viewers to compare, or those who had most of the stalls have left. |

Either answer may have notes just before `end`. They come in this order:

| Note | What it tells the desk |
|-|-|
| `the list is full, so other groups may be affected too` | There may be more than five faults. |
| `no group that's large enough stands out in the rest` | People are stalling, but no group could be blamed. Everyone may be hit alike, or [a fault may have been missed](#what-it-can-get-wrong). |
| `left out 1 viewer with impossible times` | A player reported more time than anyone could have played, and was ignored. |
| `reports were dropped for lack of room, so viewers may be missing` | The collector has been full. |
| `some reports were malformed, so viewers may be missing` | Some players send reports that can't be read, perhaps a whole campus of them. |

## What players send
A player sends one datagram every ten seconds or so, and gets no reply.

    report VIEWER SEQUENCE NETWORK SERVER DEVICE QUALITY WATCHED STALLED PAUSED

- VIEWER and the four *attributes* after SEQUENCE are 1 to 64 visible ASCII characters, and case
  matters. Keep VIEWER the same when the page is reloaded.
- SEQUENCE is a number under 2^64 that the viewer hasn't used lately, such as the time in
  milliseconds. A report is ignored as a *repeat* if one in the window has the same viewer, sequence
  and attributes, and the same watched and stalled milliseconds. PAUSED plays no part. So a player
  that counts from 1 again after a reload is still heard, but a new report that matches in all of
  those can't be told from a repeat, and is lost.
- The times are seconds since the previous report, such as `8` or `1.25`, and don't overlap. WATCHED
  and STALLED may add up to 600, and PAUSED has to be under 2^32. If an attribute changed meanwhile,
  send one report for the time before and one for the time after, each with its own SEQUENCE.

## What's proved, and what's only tested
The proofs show that the counts are right, and that a group is listed only when [the exact
rules](#the-exact-rules) allow it, though the statistical formulas in those rules are only tested.
They don't show that a blamed group is really at fault.

Each stage below is proved for any input, provided that it finishes. Overflow is checked at run
time, where a failure would lose one datagram or one answer.

**Reading a datagram**
- A datagram is read as a report exactly when it has the format above, and reading it never panics.
- Each field is what the player sent, to the millisecond. So a pause adds to neither time.
- Each report that's read is passed on to the window unchanged, unless memory is short. Nothing else
  is passed on.

**The window**
- A repeat of a report in the window adds no viewer and no time. Any other report is added once,
  with its own times, unless the limit on streams or on a stream's reports has been reached.
- For both commands, the audience has each viewer once, and only if they watched or stalled in the
  window. Each of their streams is there, with exactly the time of its reports in the window.
- Just the viewers with impossible times are kept out of either search, and they're counted exactly.
  That they leave no other trace in the answer is only tested.
- A datagram that the collector reads is counted as dropped exactly when it's a report that found no
  room. It's taken for a malformed report exactly when it can't be read and its first word is
  `report`. The latest of each kind is remembered for one window. That the answer then warns of it
  is only tested.
- Clearing out a stream's old reports keeps exactly those in the window, and changes no other
  stream. That every old report gets cleared out is only tested.

**The search**
- A group is credited with exactly the stalled time that fits it and no group above it. The groups
  and the rest add up to the total.
- Every count is exact: the viewers, the affected, spared and badly hit viewers and the times, for
  everyone, each group, those it's compared with, and the rest.
- A blamed group has at least the minimum audience, counting only viewers who watched or stalled in
  it. It stalled for a larger share of its time than those it's compared with, taken together. On
  the second look, the difference may be tiny.
- It meets the first four conditions of its look, and it has a larger share of hit viewers than
  everyone else.
- The listed group is the strongest that passes its look. A look or a bar is used only if no group
  passes those before it, and the list stops short of five only if none passes any. This relies on
  the formulas for luck, unequal times, clearness and strength, which are only tested.
- The part on a `mostly` line has exact viewers and times, from just the time credited to its group.
  It meets its four conditions, and stalled for a larger share of its time than its group did, and
  than those whom the group is compared with.
- No other part that meets those conditions has a higher share, and a group has no part blamed only
  if none meets them. This holds in `surge` too, for the period in which the group was found.
- A group's or a part's description has the whole of each of its names, and only visible ASCII and
  spaces.

**`surge`**
- Each report in the window counts in exactly one period, with its own times.
- All of a viewer's time counts under their starting quality, and no time or other attribute is
  changed.
- In each period, a group is credited with exactly the watched and stalled time that fits it and no
  group above it, and the groups and the rest add up to the total. The counts are exact. That the
  two totals add up to `why`'s is only tested.
- Each group is the one that `why`'s search picks in what's left of its period. So all that's proved
  of a blamed group holds for it, in that period.
- The recent groups come first, and the search leaves a period only when it finds no more there or
  the list has five.
- Each trend follows its rule, so it's `can't tell` without the minimum audience in both periods.
  It's `better` only if those who stayed in its line have half of its earlier stalled time.

**Only tested**
- The exact counts above rely on no stream being counted twice when the audience is copied, and that
  is only tested.
- So is the code that joins the stages, including which time it takes for a report's arrival and for
  the end of the window.
- So are the options, reading a command and its N, `status`, and the staff's connections and time
  limits.
- So are the order of ties, naming the groups that look alike, and writing the answers.
- Whether the rules find the real fault is tried on made-up lectures with known faults, and with
  none.

The tests also compare the window, its two periods, the counts and both whole searches, with their
parts, against plain models. Each threshold for blame or for a trend is tried on both sides of its
limit.

Three scripts test what a simulation can't. test/run.stet fills the built server to its limit of
200,000 streams, and checks both answers. test/memory.stet floods servers that have 24 MB, and
checks that they refuse reports, still reply to staff, stay within the limit and recover.
test/sweep.stet checks that the collector carries on after a sweep of old reports is refused for
lack of memory.

## The exact rules
### Who counts
A *stream* is one viewer with one set of reported attributes. The audience is everyone who watched
or stalled in the window, so it leaves out a viewer who only paused.

A viewer has *impossible times* while their watched and stalled time in the whole window, over all
of their streams, is more than twice the window plus 600 s. Both commands then leave them out of the
whole answer, totals included. Their reports are still accepted, and `status` counts them.

### The search
Each network, server, device and quality, and each pair of them, is compared with everyone else. The
strongest group that may be blamed is listed, its time is set aside, and the search repeats on the
*remainder*. Every count and condition below is about that remainder. A viewer who is both in a
group and outside it is judged on each side by their time there.

Each round takes up to three *looks*, and stops at the first that finds a group. The next round
starts with the first look again. So a group that only a later look finds is listed after weaker
ones that a look before it finds, and five of those leave it no room.

Each look has its own measure of which viewers are *hit*:

- The *first look* counts those who are *affected*. They stalled for at least 1% of their time, and
  for at least the remainder's share.
- The *second look* is for an outage that hits most viewers, and counts those who aren't *spared*. A
  viewer is spared if their share of stalled time is less than half of the remainder's. A group that
  it finds has the `spared` line.
- The *third look* is for viewers who are far worse off than the many with brief stalls, and counts
  those who are *badly hit*. They stalled for at least 50% of their time. If no group is found at
  that *bar*, it's lowered to 25%, and then to 10%. A group that it finds has the `stalling for`
  line.

A look blames a group only if it meets all six conditions in that look's column. src/evidence.stet
has them in the same order, and under the same names.

| First look | Second look | Third look |
|-|-|-|
| large enough | large enough | large enough |
| noticeable | noticeable | noticeable |
| stalls much more | stalls more | stalls much more |
| widely hit | half hit | widely hit |
| beyond luck | beyond luck | beyond luck |
| beyond unequal times | beyond unequal times | doubly clear |

- A group is *large enough* if it has the minimum audience.
- Its stalls are *noticeable* if they take at least 1% of its time.
- It *stalls more* if it stalled for a larger share of its time than everyone else did. It *stalls
  much more* if that share is also at least 1.25 times theirs.
- It's *half hit* if at least half of its viewers are hit. It's *widely hit* if it's half hit, or if
  as many are hit as the minimum audience.
- It's *beyond luck* if a larger share of its viewers are hit than of everyone else's, and those
  counts are far likelier if each side has its own chance of being hit than if they have the same
  one. That likelihood ratio has to be at least `100 × groups`, where `groups` is the number of
  groups in the remainder, whatever their size.
- It's *beyond unequal times* if its clearness is at least `ln(100 × groups)`, or else if it's still
  beyond luck when its count of hit viewers is divided by `2 × longer` and rounded down. `longer` is
  its time per viewer over everyone else's time per viewer, or 1 if that's less than 1. This is
  needed because how long someone watched changes their chance of being hit.
- It's *doubly clear* if its clearness is at least twice `ln(100 × groups)`.

A group's *strength* is `gap² × a × b / (a + b)`, where `gap` is its share of stalled time less
everyone else's, and `a` and `b` are the two sides' watched and stalled time. So it falls if a group
takes in healthy viewers, or leaves out stalling ones. A pair's strength is divided by 1.1, so it's
listed only if it's a tenth stronger than every single attribute that could be blamed on that look.
If another description is as short and covers exactly the same playback, it's named too.

A group's *clearness* is its strength, never divided by 1.1, over the remainder's *noise*. It's the
square of the gap in standard errors. For the noise, take each stream, and square the difference
between its stalled time and what it would have at the remainder's share. Add those up, and divide
by the remainder's watched and stalled time. With no noise, any gap is clear enough.

### The `mostly` line
A description has two attributes at most, so this line narrows the blame within a group. A *part* is
the time credited to the group that has one further attribute, and its viewers are those who watched
or stalled in it. It may be blamed only if all of these hold, on the exact times:

- It has more than half of the group's stalled time.
- At least a fifth of the group's watched and stalled time is outside it.
- Its share of stalled time is at least three times that of the group's other time.
- It has the minimum audience, as anything that's blamed must.

The `mostly` line names the one of those with the highest share of stalled time, or on a tie the
first in alphabetical order. If there's none, there's no line. It follows the group's other lines
and takes no place in the list, and `rest` never has one.

### The periods of `surge`
`surge N` splits the window in two periods. A report is *recent* if it arrived less than N seconds
ago, and otherwise *earlier*. N is digits only, at least 1 and less than the window, and plain
`surge` means `surge 60`.

The recent time is searched first, just as `why` searches the window. While there's room in the
list, what remains of the earlier time is searched next, and those groups are marked `earlier`. The
recent time isn't searched again after that. Each group sets aside its remaining time in both
periods. Its usual lines, `mostly` included, are about the period in which it was found, and its
last line, `earlier:` or `since:`, is about the other. The first line and `rest` are about recent
time, and each has an `earlier:` line.

Players lower their quality after a stall. So all of a viewer's time counts under their *starting
quality*, which is that of their first report to arrive, among those in the window with any watched
or stalled time. That goes for a `mostly` line too. Their other attributes stay as reported.

### Trends
Each `earlier:` or `since:` line ends with the first *trend* that fits the exact shares of stalled
time:

- It's `can't tell` if either period has less than the minimum audience.
- It's `worse` if the recent share is at least 1%, and at least twice the earlier one.
- It's `better` if the earlier share is at least 1%, and at least twice the recent one. But that
  becomes `can't tell` unless viewers who stayed have at least half of that line's earlier stalled
  time.
- Otherwise it's `steady`.

A viewer *stayed* if they watched or stalled at all in the same line's recent time: everyone's, the
group's or the rest's. So one who moved to another server stayed for the first line, but not for the
server that they left. One who has only paused didn't stay.

### Notes
- The answer says that the list is full if it has five groups and anyone in the rest is affected.
  Otherwise it says that no group stands out if the rest stalled for at least 1% of its time. In
  `surge`, both go by the rest's recent time, after every listed group has been set aside.
- It warns of dropped reports while any that `status` counts as `no_room` arrived less than one
  window ago.
- It warns of malformed reports while a malformed datagram whose first word is `report` arrived less
  than one window ago.

## What it can get wrong
An empty list doesn't show that everyone is hit alike. The three looks can still miss these:

- An outage that spares too few viewers to rule out luck. Two campuses of 400 that stall for 30% are
  named beside 11 healthy viewers, and not beside 10.
- A group that's only a little worse while nobody is spared, such as a server at 22% beside one at
  20%.
- A group that's no worse than everyone else, because a few of those are far worse. A server's 100
  viewers at 10% are missed beside 90 who are fine and 10 who are wholly frozen.
- A group whose worst viewers are on the same side of every bar as many ordinary ones, such as half
  of a campus at 9% beside many others at 4%, or at 45% beside many at 25%.
- A group with too few badly hit viewers, such as 9 frozen ones of 40.
- A mild fault, when everyone else has only just joined or a few frozen viewers add to the noise.
- A fault that's outweighed by false times, from a player who stays within the limit on a viewer's
  time or from a forger who makes up viewers.

It can also blame the wrong group, or say too little about the right one:

- Counts can't always settle luck. When everyone stalled alike, a group was still listed in about 1
  made-up lecture in 100, and in up to 5 with many campuses, of which some had just joined. It can
  be more often if viewers' times are spread very differently in a group than outside it.
- When a group is too small to blame, a wider one that contains it can still be blamed on its own
  counts, such as a campus where half of the viewers are affected. So nine viewers in an annex and
  one with bad Wi-Fi can get their server blamed, though its other 99 viewers are fine.
- Anyone who can reach the address for reports can forge them. Ten datagrams are enough to list a
  server that doesn't exist.
- One person can be an audience. A stalling player that takes a new VIEWER on each of ten reloads
  can get its campus blamed.
- A `mostly` line has no test for luck, and the group's time outside the part needs no minimum
  audience. So the line can rest on one viewer, such as one frozen TV beside nine that are fine.
- `can't be told apart from` needs exactly the same playback, so one stray report removes it.

`surge` has limits of its own:

- An N that's shorter than the time between a player's reports misses some viewers.
- A viewer who gave up during the recent period counts as having stayed. So a line can say `better`
  until their last report is N seconds old. Ask again with a shorter N if that's in doubt.
- Viewers who stepped down before the window start at the lower quality, which can be blamed.
- After a switch to a broken quality, the stalls count under the quality that the viewer started
  with, which can be blamed instead.
- It misses a recent fault that was hidden by a group that's listed as `earlier`. The fault stays in
  the rest, even where the note says that no group stands out there.

And an answer may not cover everyone, or may not be given:

- Just after a restart, `why` still says `last 300s`, though it has only the reports since then.
  Nothing tells staff that the rest of the window is missing.
- The system can drop reports before the collector reads them, and neither `status` nor the answer's
  warning can know of those. That can happen in a burst, or while `why` or `surge` copies the
  audience, since no reports are read meanwhile.
- One viewer's streams have no limit of their own. So a broken player can take all 200,000, and then
  everyone else's new streams are dropped.
- When memory is tight, reports come before answers. They may fill half of the limit, and the search
  can need several times what they take, so both commands may be refused until enough streams end.
  With 256 MB, that happens at 200,000 streams with long names. With 64 MB, it often does at 45,000
  viewers.

## Measurements
These were taken by hand, at the limit of 200,000 streams and with 30 reports in each.

| Audience | `why` | `surge` |
|-|-|-|
| A lecture with five faults | 1 to 2 s, and 425 MB at the peak | 1 to 2 s, and 480 MB |
| A flood of forgeries, with every name different | 5 to 8 s, and 1,150 MB | 5 to 9 s, and 1,250 MB |

Copying that lecture's audience takes about 0.1 s. At 20,000 reports a second, the system dropped up
to about 200 during each `why`. Of a burst of 2,000 within 7 ms, it dropped from none to a quarter.
