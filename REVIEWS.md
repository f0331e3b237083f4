# Reviews

## 2027-01-08, at 7c23953
One small bug, which needs a reading that the backend has changed. No line, itinerary or detail that I
tried got an answer that breaks the rules.

### What I tried
All of it went through a release build of the C library.
- 60,000 lines built from known answers, some then damaged, against a reader written for this review. They
  had gaps, side trips, right and wrong details, amounts of up to 17 digits, and look-alikes such as the
  city END, the carrier Q2 and the fare name BALON. Every verdict, blamed flight, price and wrapping
  matched, and every spaced line read back the same.
- About 37,000 sound, cramped tickets of 4 to 40 fares, with amounts as in dollars, yen and rupiah, and
  12,000 with a wrong total. No sound one ran out of steps.
- The largest amount, extreme widths and step limits, the same line twice, up to 1,000 equal fares, a
  million flights, and runs of ten million spaces or digits. None took a second.
- Readings changed by hand, and the README's shell and C examples.

### Bug: pricing a reading with a flight index of -1 aborts the backend
**Input.** Explain `LONBANYCQ10.00BALONY100.00USD110.00END` with LON-NYC and NYC-LON, and then:

```c
result.ok.surcharges.data[0].flight = -1;
fareline_price_each_flight(&result.ok);
```
**The right answer** is `BadReading`, as it is for an index of 2. README.md and fareline.h give that as
the failure for a changed reading in which an amount covers a flight that doesn't exist, or the amounts
miss the total. README.md also said that the call never panics while memory lasts. A backend could well
get -1 from a lookup that finds nothing.

**What it did.** The process died by SIGABRT, with `the host's value isn't a valid Size`. It also aborts
for -1 among a journey's flights, for an index of `INT64_MAX`, and for a negative surcharge or total.
`fareline_wrap_for_receipt` aborts on the reading above too. The comments on fareline.h's fields do give
their ranges, and pricing inside `fareline_TRY` survives.

### For the owner to decide
These follow the rules as they're written, but could hurt a user. The worst is first.

1. **Should a fare be allowed the name Q?** It's a common booking class. With a fare of 300.00 named Q,
   `LON BA NYC Q 300.00 BA LON Y 500.00 USD800.00 END` and `LON-NYC NYC-LON` are read as a surcharge and one
   fare. So the flights are priced at 550.00 and 250.00, and not 300.00 and 500.00, with no warning.
   Giving `LON-NYC:Q` is refused as a bad detail.
2. **Should prices for expenses need the fare names?** Without them, a mistake can be explained:
   - `LONBANYCBALONY900.00USD900.00END` with just `LON-NYC` takes the missing flight home as part of a fare
     named BALONY, and prices the one flight at 900.00. With `LON-NYC:Y` it's refused.
   - `LON BA NYC Q25.00 BA LON Y 900.00 USD905.00 END` has a total that's 20.00 short. With
     `LON-NYC NYC-LON:Y`, the surcharge becomes a fare of 5.00 named Q2, and the prices are 5.00 and 900.00.
3. **Is it acceptable that most long, cramped lines are ambiguous without names?** With a mix of names such
   as Y, YOW, Y26 and HLXAP21, about 40% of sound tickets with four fares were, and 98% of those with
   eight. With every name given, all of them were explained.
4. **Should a changed reading be refused if a flight isn't in exactly one fare?** In the bug's reading, leave
   the surcharge alone, and change the journey's flights to {0, 0} or {0}. The prices become 110.00 and
   0.00, with no failure.
5. **Should a side trip be able to come back overland before a gap, or at the route's end?**
   `LON BA BKK (TG HKT 1.00 /-BKK) //SIN BA LON Y 500.00 USD501.00 END` with `LON-BKK BKK-HKT SIN-LON` is
   unreadable, as NOTES.md says, so that passenger gets no explanation.
6. **Is the default of a million steps enough?** Nine of the 12,000 tickets with a wrong total, the
   shortest with 16 fares, got `too_complex`, which doesn't tell staff what's wrong. The two that I tried
   again with more steps got `wrong_total` within a second.

## 2027-01-08, at 1070a23
No new bug. The code is as it was for the review above, so its bug and its questions are still open. Unlike
that review, I did find sound tickets that run out of steps: see question 1 below.

### What I tried
All of it went through a release build of the C library.
- The small caller, under sanitizers, on about 2,450 tickets built from known answers, with gaps, side trips
  in a row or at either end, and mixed spaces and line breaks. Its output matched to the byte, with and
  without `--by-flight`, and when it was given its own wrapped receipt. So did its exit code on 3,906 ways to
  write a flight's details.
- Sixteen threads on 80 KB stacks, pricing and wrapping one shared reading while their other calls ran out of
  memory. Also 20,000 readings freed after the thread that made them had ended. Valgrind and the sanitizers,
  on shorter runs, reported nothing.
- A reading and each kind of refusal, at every step limit from -1 to 599, and with an allocator that failed
  at each of its calls in turn, through prices, receipts and messages. Nothing leaked, and each call either
  gave up or gave its usual answer.
- About 225,000 sound, cramped tickets of 4 to 24 fares, with a surcharge on most or all flights, and names
  such as Q2 and N0000123. They were given no names, some or all. Each was explained, ambiguous or too
  complex, and none was too complex with every name given.
- Hostile lines of up to 150 KB, which stayed within the README's 0.9 s and 150 MB. A 5 MB line of 999,000
  flights took 1.2 s and 344 MB.
- Including the header in C99 and C++, and linking the library into a shared object.

### For the owner to decide
These follow the rules as they're written, but could hurt a user. The worst is first.

1. **May a sound ticket with only six fares be refused as too complex?** This one has 14 flights and exactly
   one reading, but the small caller says that it "couldn't be settled within max_steps", and exits with 1:

   ```sh
   line=LONQFLAXQ1852491.00Y23660074.00U2PARQ1443708.00QFJKTQ160931.00HLXAP212680289.00
   line=${line}BALAXQ1419470.00GABKKQ295384.00BATYOQ188757.00YOW1027229.009WLAXQ1680473.00
   line=${line}GAPARQ55672.00GAHKGQ459765.00M1421060597.00QFSYDQ1933548.00GAHKGQ1700450.00
   line=${line}BASYDQ1703543.00Y2624723521.00BASINQ315319.00U2BKKQ1852566.00M1427091915.00
   dist/explain 32 ${line}IDR115305702.00END LON-LAX LAX-PAR PAR-JKT JKT-LAX LAX-BKK BKK-TYO \
     TYO-LAX LAX-PAR PAR-HKG HKG-SYD SYD-HKG HKG-SYD SYD-SIN SIN-BKK
   ```
   Two million steps explain it, in 0.06 s, and so does giving its fare names. It's rare. Of 180,000 tickets
   with 6 to 8 fares in rupiah, a surcharge on every flight and no names given, 83 ran out of steps, and the
   other 82 of those were ambiguous anyway. None in dollars or yen ran out.
2. **Should the README say how to free a result that was made inside `fareline_TRY`?** It points to
   `fareline_TRY` as the way to avoid an abort, and only shows the plain `fareline_drop_Reading`. Explain any
   line inside `fareline_TRY(&heap, …)`, and drop the reading that way: the process aborts, with
   `free(): invalid pointer`. The drop needs `fareline_TRY` and the same heap too. Only a comment in
   fareline_rt.h tells a backend so.
3. **Should the small caller print prices when it refuses the width?**
   `--by-flight 8 LONBANYCY450.00USD450.00END LON-NYC` prints the flight's row and the total, and only then
   refuses, and exits with 1. Every other refusal leaves standard output empty, so a printer that's piped to
   it gets half a receipt in just this case.
