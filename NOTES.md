# Notes

## Open questions about the spec
- **What does an archive look like?** The spec gives no format. For now it's one copy per line, an
  RFC 3339 relay time and then the body.
- **Is a "source" an archive or a sensor?** It's taken to be an archive, as in the spec's sentence
  on order. So two events that reach two relays in opposite orders can't both be matched there, even
  if different sensors sent them.
- **What is a delay measured from?** A copy doesn't say when the sensor sent it, so a delay counts
  from the event's earliest relay time.
- **Which copies match when the rules allow several choices?** As many as can, and then the closest
  in time. If a body repeats within the window, that may not be what really happened.

## Rules that must always hold
1. Every copy is in exactly one output record.
2. Copies with different bodies are never reported as one event.
3. No two copies of an event are further apart in time than the forwarding window.
4. Matches never cross: if one copy precedes another in one archive, their matches in any other
   archive keep that order.
5. No event is split without cause: two records are never left apart if rules 2 to 4 would let them
   be one.
6. The same archives give the same output, whichever reader is faster and in whatever order they're
   named.
7. If an archive can't be read in full, the command fails and prints no records.
