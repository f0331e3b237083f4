# Reviews

## 2027-01-08, at 7c23953
One small bug, which needs a reading that the backend has changed. No line, itinerary or detail that I
tried got an answer that breaks the rules.

### What I tried
All of it went through a release build of the C library.
- 60,000 lines built from known answers, some then damaged, against a reader written for this review. They
  had gaps, side trips, right and wrong details, amounts of up to 17 digits, and look-alikes such as the
  city END, the carrier Q2 and the fare name BALON. Every verdict, blamed flight, price and wrapping
  matched, and every spaced line read back the same.
- About 37,000 sound, cramped tickets of 4 to 40 fares, with amounts as in dollars, yen and rupiah, and
  12,000 with a wrong total. No sound one ran out of steps.
- The largest amount, extreme widths and step limits, the same line twice, up to 1,000 equal fares, a
  million flights, and runs of ten million spaces or digits. None took a second.
- Readings changed by hand, and the README's shell and C examples.

### Bug: pricing a reading with a flight index of -1 aborts the backend
**Input.** Explain `LONBANYCQ10.00BALONY100.00USD110.00END` with LON-NYC and NYC-LON, and then:

```c
result.ok.surcharges.data[0].flight = -1;
fareline_price_each_flight(&result.ok);
```
**The right answer** is `BadReading`, as it is for an index of 2. README.md and fareline.h give that as
the failure for a changed reading in which an amount covers a flight that doesn't exist, or the amounts
miss the total. README.md also said that the call never panics while memory lasts. A backend could well
get -1 from a lookup that finds nothing.

**What it did.** The process died by SIGABRT, with `the host's value isn't a valid Size`. It also aborts
for -1 among a journey's flights, for an index of `INT64_MAX`, and for a negative surcharge or total.
`fareline_wrap_for_receipt` aborts on the reading above too. The comments on fareline.h's fields do give
their ranges, and pricing inside `fareline_TRY` survives.

### For the owner to decide
These follow the rules as they're written, but could hurt a user. The worst is first.

1. **Should a fare be allowed the name Q?** It's a common booking class. With a fare of 300.00 named Q,
   `LON BA NYC Q 300.00 BA LON Y 500.00 USD800.00 END` and `LON-NYC NYC-LON` are read as a surcharge and one
   fare. So the flights are priced at 550.00 and 250.00, and not 300.00 and 500.00, with no warning.
   Giving `LON-NYC:Q` is refused as a bad detail.
2. **Should prices for expenses need the fare names?** Without them, a mistake can be explained:
   - `LONBANYCBALONY900.00USD900.00END` with just `LON-NYC` takes the missing flight home as part of a fare
     named BALONY, and prices the one flight at 900.00. With `LON-NYC:Y` it's refused.
   - `LON BA NYC Q25.00 BA LON Y 900.00 USD905.00 END` has a total that's 20.00 short. With
     `LON-NYC NYC-LON:Y`, the surcharge becomes a fare of 5.00 named Q2, and the prices are 5.00 and 900.00.
3. **Is it acceptable that most long, cramped lines are ambiguous without names?** With a mix of names such
   as Y, YOW, Y26 and HLXAP21, about 40% of sound tickets with four fares were, and 98% of those with
   eight. With every name given, all of them were explained.
4. **Should a changed reading be refused if a flight isn't in exactly one fare?** In the bug's reading, leave
   the surcharge alone, and change the journey's flights to {0, 0} or {0}. The prices become 110.00 and
   0.00, with no failure.
5. **Should a side trip be able to come back overland before a gap, or at the route's end?**
   `LON BA BKK (TG HKT 1.00 /-BKK) //SIN BA LON Y 500.00 USD501.00 END` with `LON-BKK BKK-HKT SIN-LON` is
   unreadable, as NOTES.md says, so that passenger gets no explanation.
6. **Is the default of a million steps enough?** Nine of the 12,000 tickets with a wrong total, the
   shortest with 16 fares, got `too_complex`, which doesn't tell staff what's wrong. The two that I tried
   again with more steps got `wrong_total` within a second.
