# Reviews

## 2027-01-07, of 317b243
Two bugs were found. Both need `--resend` and a late resend. No run lost a copy or panicked.

### What was tried
- The 22 given cases, and 75,000 small drawn inputs with `--resend`, checked by a separate script
  against the rules and the ticket. With no late resend, each gave just what the ticket says.
- 4,000 drawn pairs of archives against a brute-force best match, some named in both orders.
- Simulated relays with loss, jitter and resends, up to a million copies, 16 relays or 200 sensors.
  Each of those took under 6 s.
- Odd times, TIMEs, FIELDs, NAMEs and file names, control characters, and a line of 100 MB.
- Links, pipes, a full disk, the output fed back in, a cut-off last line, and an archive that's
  appended to, emptied or replaced during the run.

### Bugs
Times below are seconds after 2027-01-07T08:00:00Z.

**1. A repeat within TIME of the latest original isn't listed with it.** Run
`--window 5s --resend 500ms north south`, with the body `gate-2 open` on every line. north has 0,
and south has 4.8, 5.2 and 5.4.
- Right: two records. The copy at 5.2 is late, so it becomes the latest original, and by README.md
  and NOTES.md the one at 5.4 is its resend. The ticket's words also give two: 5.2 is a resend of
  4.8, and 5.4 is by itself.
- Seen: three records, with 5.2 and 5.4 each `"unmatched"`, and no `"resend"`. With 5.3 in place of
  5.4, there are two.

**2. Late resends of different bodies take quadratic time.** This input is built to be slow, and one
relay's times step back by 36 ms, which NOTES.md allows. None was found whose times only go forward.

    def line(ms, body):
        return f"2027-01-07T08:{ms//60000:02}:{ms//1000%60:02}.{ms%1000:03}Z {body}\n"
    with open("p", "w") as p, open("q", "w") as q:
        for k in range(1, 16001):
            t = 30 * k
            p.write(line(t, f"a{k}") + line(t + 5, f"x{k}") + line(t + 20, f"a{k}"))
            q.write(line(t + 10, f"a{k}") + line(t + 11, f"a{k}") + line(t - 25, f"x{k-1}"))

Run that Python, and then `--window 10ms --resend 2ms p q`.
- Right: under a second for these 96,000 copies. They take 0.06 s without `--resend`, and README.md
  gives four times as long as the worst case.
- Seen: 6 minutes. The same pattern takes 5 s with 12,000 copies, 20 s with 24,000 and 82 s with
  48,000.

### For the owner to decide
README.md or NOTES.md names each of these, and none gives a warning. The first three follow from
the open question in NOTES.md, and use `--window 5s --resend 500ms` and one body.
- **One burst of late resends can turn `--resend` off for a body, for the whole run.** north has 0.
  For n from 1 to 9, south (odd n) or north (even n) has 5.2n - 0.3 and 5.2n. From an hour later,
  both carry 10,000 events a minute apart, each of which north has again after 0.2 s. That gives
  20,010 records and no resend. With n up to 8, it gives 10,009 records and 10,000 resends.
- **A late resend can take the next event's copy.** north has 0 and 10, and south has 4.9, 5.2 and
  14.9. The resend at 5.2 is matched with 10, and 14.9 is `"unmatched"`. The ticket gives two
  events.
- **Two late resends can make an event that never happened.** east has 0, and north and south each
  have 4.9 and 5.2. That gives a second `"event"`, which east seems to have lost.
- **A wide window hides lost heartbeats.** Two relays each lose 2% of a heartbeat that comes every
  second. With `--window 5s --resend 300ms`, 49,976 events give 49,138 records.
- **One late copy can split other events, depending on the archives' names.** c has e0 to e20 in
  order, and a has e0 to e10. b has e11 to e20, and then e0. With all of them within the window,
  that gives 31 records if c's name sorts last, and otherwise 22.
- **A stuck sensor that isn't crowded can hide an alarm.** Without `--sensor`, an alarm that 100
  stuck copies overtake on the way to one relay is `"unmatched"` twice.
- **Two different alarms can look like one.** A heartbeat comes every 10 ms, 200,000 times, and two
  relays each lose a different one of two alarms 0.5 s apart. With `--window 5s`, the two that are
  left make one `"event"`, and there are 48 records too many.
- **Heavy loss splits crowded bodies.** Three bodies come every 10 ms between them, and two relays
  that are 4 s apart each lose a fifth. With `--window 5s`, 192,000 events give about 202,000
  records.

## 2027-01-07, of 5234833
One more bug was found, which needs no option but `--window`. The code hasn't changed since the
review above, so its two bugs stand. No run panicked.

### What was tried
- 1,100 drawn streams of up to 130,000 events, most with crowded bodies, through two to four relays.
  The bodies were stuck, random, cycling or in long runs. The relays had outages, late starts,
  batched delivery or times in whole seconds.
- 300 more at the real limit for crowding: lone alarms beside a stuck sensor, and relays that carry
  every event while their delays jump. No alarm was hidden, and no event was split.
- 600 drawn heartbeats with loss and resends. Also 40,000 repeating patterns of resends whose times
  only go forward, none of which was slow as in bug 2 above.
- A pipe's writer or the output's reader that stalls for two minutes, signals, closed and
  non-blocking streams, standard input as an archive, an archive of 4.4 GB, and 1,460 archives.

### Bugs
**1. One short outage splits events for the rest of the archive, if a sensor switches between
states.** A pump reports every 10 ms, and switches each second. north has every event. south is
250 ms behind, and missed only the first 150.

    def line(ms, body):
        return f"2027-01-07T08:{ms//60000:02}:{ms//1000%60:02}.{ms%1000:03}Z {body}\n"
    with open("north", "w") as north, open("south", "w") as south:
        for e in range(130000):
            body = "pump on" if e // 100 % 2 else "pump off"
            north.write(line(10 * e, body))
            if e >= 150: south.write(line(10 * e + 250, body))

Run that Python, and then `--window 5s north south`.
- Right: 130,000 records, with 150 `"unmatched"`, since each of south's copies can match its own
  event. README.md says that with crowded bodies, "two relays with outages or a few lost copies give
  no more records than events". NOTES.md's exceptions don't apply: no clock runs backward, and south
  lost about one copy in 900.
- Seen: 153,364 records, with 46,878 `"unmatched"`, and no warning. No event has the true delay of
  250 ms. South's copies are still left unmatched 21 minutes after the outage.
- It's the same with `--window 2s` or `--sensor 1`, and about the same if the outage comes after
  event 1,000, or if each state lasts a random 0.9 to 1.1 s. Missing only the first 10 gives 131,298
  records, and 60,000 events give 65,980. The count is right with no outage, with 20,000 events, or
  with `--window 1s`.

### For the owner to decide
- **A window that covers the delays plus TIME doesn't prevent late resends,** though README.md gives
  that as the cure. Four relays within 50 ms of each other carry 250,000 heartbeats, 5 s apart. Each
  loses 2%, and has 2% again after 200 ms. `--window 5s --resend 300ms` gives 254,018 records, and
  6,345 of the 19,781 resends aren't marked, with no warning. `--window 1s` gives 250,000, and marks
  them all. This follows from the open question in NOTES.md.
- **An archive that's cut off early in its last line stops the whole run.** README.md and NOTES.md
  say that a last line with no LF is kept, with a warning. But one that ends inside its time, as
  `2027-01-07T08:0` does, or inside a character, is a bad line. So the exit code is 1, no record is
  printed, and the message doesn't say that the line may be cut off.
- **Daily files are slow.** A million copies from four relays take 1 s as four archives, and 52 s as
  365 files for each relay. README.md says that the time grows with copies times archives.
