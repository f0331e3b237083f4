# fareline

This is a library for C that explains the fare calculation line of an air ticket, such as
`LONBANYCY26450.00USD450.00END`. A booking backend gives it the line and the itinerary, and learns which
flights each amount covers. The library can also give a price for each flight, and wrap the line for a
receipt.

The line often has no spaces, so it can be cut up in several ways. Each way to cut it into pieces, up to
its total, is a *division*. A division *passes* if it follows the dialect and the itinerary, agrees with any
fare names and carriers that you give, and adds up to the stated total. If exactly one passes, you get its
*reading*, which lists the fares, surcharges, flights and gaps. If more do, the line is reported as
ambiguous, because the library never guesses.

## What to know first
- **Give the fare names if you have them, because most long, cramped lines are ambiguous without them.**
  In one sample, about 40% of sound tickets with four fares were, and 98% of those with eight. With every
  name given, all of that sample were explained. "Fare names and carriers" shows how to give them.
- **Names don't settle every line.** A fare named Q is spelled like a surcharge, so a plain return with a
  fare named Q each way is ambiguous even with every name given. It gets no reading, and so no prices.
- **A rare sound ticket needs more than the default steps,** and is refused as `too_complex`. That has been
  seen with as few as six fares, when the amounts were large, every flight had a surcharge and no names
  were given. Give the names, or call again with a larger `max_steps`.

## Try it
These commands build the library and the small caller in hosts/c/explain.c, and explain a ticket. The
caller takes the width of the paper, the line, and then each flight.

```sh
stet release fareline.stet --lib c -o dist/c
cc -O2 -Idist/c hosts/c/explain.c dist/c/libfareline.a -pthread -o dist/explain
dist/explain 32 'LONBAX/DXBQ25.00EKBKK(TGHKTTGBKKM14180.00)QFSYD//MELQFLONY261450.00USD1655.00END' \
  LON-DXB DXB-BKK BKK-HKT HKT-BKK BKK-SYD MEL-LON
```
```text
     180.00  side trip fare M14 for TG BKK-HKT, TG HKT-BKK
    1450.00  fare Y26 for BA LON-DXB, EK DXB-BKK, QF BKK-SYD, QF MEL-LON
      25.00  surcharge on BA LON-DXB
    1655.00  total in USD
Overland from SYD to MEL

LON BA X/DXB Q25.00 EK BKK (TG
HKT TG BKK M14 180.00) QF SYD
//MEL QF LON Y26 1450.00
USD1655.00 END
```
It exits with 1 if the line or the width is refused, 2 for bad usage, and 3 if it can't write its output.
A refusal or bad usage prints nothing on standard output.

## Calling it
This program explains a line, and prints its receipt. Compile it as you did the small caller.

```c
#include <stdio.h>
#include <string.h>
#include "fareline.h"

int main(void) {
  const char *line = "LONBANYCY26450.00USD450.00END";
  fareline_Flight flights[] = {{.from = {"LON"}, .to = {"NYC"}}};
  fareline_ReadingOrProblem result =
      fareline_explain((fareline_Bytes){(const uint8_t *)line, strlen(line)},
                       (fareline_FlightSlice){flights, 1}, fareline_default_max_steps);
  if (result.kind == fareline_ReadingOrProblem_failed) {
    fareline_drop_Problem(&result.failed);
    return 1;
  }

  fareline_TextOrTooNarrow receipt = fareline_wrap_for_receipt(&result.ok, 40);
  if (receipt.kind == fareline_TextOrTooNarrow_ok) {
    printf("%.*s\n", (int)receipt.ok.size, receipt.ok.data);
    fareline_drop_Text(&receipt.ok);
  }
  fareline_drop_Reading(&result.ok);
}
```
```text
LON BA NYC Y26 450.00 USD450.00 END
```
A reading has the `journeys` (each a fare and the flights that it covers), `surcharges`, `legs` and
`gaps`, which fareline.h describes. A flight is an index into your itinerary, an amount is in
hundredths, and no text ends in a zero byte. Calls share no state, so any thread may make them.

If a line has no reading, you get one of these problems.

| Problem | Meaning |
|-|-|
| `no_flights`, `bad_flight` | The itinerary is empty, or has a code that isn't three capital letters. |
| `bad_detail` | The flight at the given index is the first with a fare name or carrier that the dialect doesn't allow. |
| `no_total` | The line doesn't end with a currency, a total and `END`. |
| `unreadable` | At the given offset, the line stops following the dialect or the itinerary. |
| `disagreement` | Some divisions follow the itinerary, but none agrees with the details. It gives the lowest index N for which none agrees with those of flights 0 to N. |
| `wrong_total` | Some divisions follow the itinerary and agree with any details, but none of those adds up to the total. |
| `ambiguous` | More than one division passes. The readings of two of them come with the problem. |
| `too_complex` | `max_steps` ran out. On the worst lines tried, the default of a million took up to 0.9 s and 150 MB. |

The first that applies is reported, unless the steps run out before it's found.
`fareline_Problem_message` puts a problem into words.

## Fare names and carriers
`fareline_explain` accepts any fare name. So many cramped lines are ambiguous, and a name can hide a
mistake: `LONBANYCY450.00USD50.00END` is explained as 50.00 under Y4. `fareline_explain_with_details`
also takes a fare name and up to two carriers with each flight. Whatever you leave zero is unknown. A
division then has to *agree* with those details:

- Each flight that has carriers given is shown with one of them.
- Each named fare has exactly the name given for every flight that it covers, where one is given. A side
  trip's flights answer to their own fares.
- No fare covers two flights that are given different names. Apart from that, an unnamed fare agrees with
  any name, and stays unnamed.

The small caller takes a flight as `LON-NYC`, `LON-NYC:Y26`, `LON-NYC:Y26:BA,AA` or `LON-NYC::BA`. This
line is ambiguous without the name:

```sh
dist/explain 32 LONBANYCY1375.00BALONY1375.00USD1750.00END LON-NYC:Y1:BA,AA NYC-LON
```
```text
     375.00  fare Y1 for BA LON-NYC
    1375.00  fare Y for BA NYC-LON
    1750.00  total in USD

LON BA NYC Y1 375.00 BA LON Y
1375.00 USD1750.00 END
```
In the C program above, this can take the place of `flights` and `result`:

```c
  fareline_BookedFlight flights[] = {{
      .flight = {.from = {"LON"}, .to = {"NYC"}},
      .details.fare_name = {(const uint8_t *)"Y26", 3},
      .details.carriers.data = {{.is_some = true, .value = {"BA"}}, {.is_some = true, .value = {"AA"}}},
  }};
  fareline_ReadingOrProblem result =
      fareline_explain_with_details((fareline_Bytes){(const uint8_t *)line, strlen(line)},
                                    (fareline_BookedFlightSlice){flights, 1}, fareline_default_max_steps);
```
If no division agrees, the line is read again to find what's at fault, about a dozen times for 1,000
flights. Those steps count toward `max_steps` too.

### Fares named Q
**A fare named Q is taken for a surcharge unless the booking gives that name.** The two are spelled alike,
and spaces don't tell them apart. So `LON BA NYC Q 300.00 BA LON Y 500.00 USD800.00 END` prices its
flights at 550.00 and 250.00 with `LON-NYC NYC-LON`, and at 300.00 and 500.00 with `LON-NYC:Q NYC-LON`.

If any flight is given the name Q, it's a fare name like any other, anywhere in the line, and Q with an
amount may still be a surcharge. The details and the total decide, and if two divisions pass, the line is
ambiguous. That's so for `LONBANYCQ300.00BALONQ500.00USD800.00END` with `LON-NYC:Q NYC-LON:Q`, where the
300.00 may be a fare, or a surcharge on a journey that costs 500.00.

A receipt writes the fare as `Q 300.00` and the surcharge as `Q300.00`, and has to be read back with the
same details.

## A price for each flight
A flight's price is its share of the fare that covers it, plus its own surcharges. A fare is shared
equally among its flights, connections included. If it doesn't divide evenly, the cents left over go to
its earliest flights, one each, so the prices always add up to the total. An overland gap gets no share,
and a side trip's flights share only their own fares.

With `--by-flight` as its first argument, the small caller prints a row for each flight, in place of
those for fares and surcharges:

```sh
dist/explain --by-flight 32 LONBAX/PARAFX/ROMQ10.00AZATHY100.00USD110.00END LON-PAR PAR-ROM ROM-ATH
```
```text
      33.34  flight BA LON-PAR
      43.33  flight AF PAR-ROM
      33.33  flight AZ ROM-ATH
     110.00  total in USD

LON BA X/PAR AF X/ROM Q10.00 AZ
ATH Y 100.00 USD110.00 END
```
`fareline_price_each_flight` takes a reading from either call, and returns the prices in hundredths, in
the itinerary's order. In the C program above, this can go before the reading is dropped:

```c
  fareline_Decimal2ListOrBadReading prices = fareline_price_each_flight(&result.ok);
  if (prices.kind == fareline_Decimal2ListOrBadReading_ok) {
    for (size_t i = 0; i < prices.ok.size; i++) printf("%lld\n", (long long)prices.ok.data[i]);  // 45000
    fareline_drop_Decimal2List(&prices.ok);
  }
```
It fails only for a reading that you've changed or made yourself, and then just if:

- an amount or the total is negative, or the amounts don't add up to the total
- an amount covers no flight, or one that doesn't exist
- a flight isn't listed exactly once, in exactly one fare
- a fare doesn't list its flights in the itinerary's order

A gap's index makes no difference to prices, and wrapping goes by the reading's `spaced_line` alone. So no
index or amount in a reading aborts the process. **True sizes and valid UTF-8 text are still your duty.**
A wrong size can crash the process, and bad text aborts it.

## Running out of memory
The process aborts if memory runs out, unless the call is inside `fareline_TRY`. Give it a heap, and a call
that stops frees all of that heap's memory, including any earlier results that were made with it.

**A result that's made with a heap has to be freed with that heap,** inside `fareline_TRY` too. A plain
drop, as in the first program, would abort the process. That goes for problems, messages, prices and
receipts as well as readings.

```c
#include <stdio.h>
#include <string.h>
#include "fareline.h"

static void explain_within(size_t max_bytes, const char *line) {
  const fareline_Bytes bytes = {(const uint8_t *)line, strlen(line)};
  const fareline_Flight flights[] = {{.from = {"LON"}, .to = {"NYC"}}, {.from = {"NYC"}, .to = {"LON"}}};
  const fareline_FlightSlice itinerary = {flights, 2};

  fareline_Heap heap = {.limit = max_bytes};  // With a limit of 0, it takes what malloc will give.
  fareline_ReadingOrProblem result;
  fareline_TryStatus status =
      fareline_TRY(&heap, result = fareline_explain(bytes, itinerary, fareline_default_max_steps));

  if (status != fareline_RETURNED) {
    // There's no result, and nothing to free. The next call needs a new heap.
    puts(status == fareline_OUT_OF_MEMORY ? "out of memory" : fareline_stopped());
  } else if (result.kind == fareline_ReadingOrProblem_failed) {
    puts("refused");
    fareline_TRY(&heap, fareline_drop_Problem(&result.failed));
  } else {
    printf("%.*s\n", (int)result.ok.spaced_line.size, result.ok.spaced_line.data);
    fareline_TRY(&heap, fareline_drop_Reading(&result.ok));
  }
}

int main(void) {
  explain_within(100, "LONBANYCBALONY450.00USD450.00END");
  explain_within(1000000, "LONBANYCBALONY450.00USD450.00END");
  explain_within(1000000, "LONBANYCY1375.00BALONY1375.00USD1750.00END");
}
```
```text
out of memory
LON BA NYC BA LON Y 450.00 USD450.00 END
refused
```
A heap serves one call at a time, and mustn't be moved once it's used. fareline_rt.h has the other rules.

## The dialect
A line is the first city, then any of the pieces below, and then the total. A line ends in only one total,
so its divisions differ only in what comes before that.

| Piece | Example | Rule |
|-|-|-|
| Flight | `BA NYC` | A carrier, and the city where the itinerary's next flight lands. |
| Connection | `BA X/NYC` | A flight after which the journey has to go on. |
| Surcharge | `Q25.00` | It follows a flight, or that flight's other surcharges, and covers that flight. |
| Fare | `Y26 450.00` | An optional name, and an amount. It ends a journey, and covers the flights since the last fare, of which there's at least one. |
| Gap in a journey | `//BOS` | Overland to where the next flight leaves. The journey has a flight on each side of it. |
| Gap between journeys | `/-BOS` | The same, where no journey is under way. |
| Side trip | `(TG HKT TG BKK M 90.00)` | One or more whole journeys that come back to where they began. The journey that they interrupt doesn't cover them. Brackets don't nest. |
| Total | `USD450.00 END` | The currency, and the sum of all the fares and surcharges. |

- A city or a currency is three capital letters. A carrier is two capitals or digits, but not two
  digits.
- A fare's name is a capital and up to seven more capitals or digits. It's `Q` alone only if some
  flight is given that name.
- An amount has two decimals, no sign and no leading zero (`0.50` is fine), and its hundredths fit in
  an `int64_t`.
- Spaces, tabs, form feeds and line breaks are optional, and may go anywhere but inside a code, a name,
  an amount, `X/`, `//`, `/-` or `END`.

So `Y26450.00` may be 450.00 under the name Y26, or 6450.00 under Y2, and `Q25.00` may be a surcharge
or a fare of 5.00 named Q2. The total decides. It can't when two such choices cancel out, as in
`LONBANYCY1375.00BALONY1375.00USD1750.00END`, and that gets likelier with each fare. The line on a
receipt is never ambiguous, though if the name Q was given, it needs the same details.

## What's proved
These hold for every line, itinerary and set of details, and what they say of `explain` goes for
`explain_with_details` too.

- **A reading is never a guess.** One is returned only if exactly one division passes. A line with a
  mistake in it can still pass, as "Fare names and carriers" shows.
- **A line is explained if one division passes, and is reported as `ambiguous` if more do,** unless the
  itinerary or a detail is bad, or the steps run out. The two readings that come with `ambiguous` are of
  different divisions, which both pass.
- **No reading contradicts a fare name or carrier that you gave,** even one that comes with `ambiguous`.
- **With no details, both calls give the same answer** at the same `max_steps`. Details that agree with
  the reading that you'd get without them give that same reading, unless one is bad or is the name Q, or
  the steps run out.
- **A reading says what its line does.** That covers which flights each fare and surcharge is for, the
  amounts and fare names, each journey's ends and whether it's a side trip, the carriers, connections
  and gaps, the currency and the total.
- **A reading is fair.** Its amounts add up to its total, and none is negative or covers a flight that
  doesn't exist. Its flights are the itinerary's in order, and each is in exactly one fare. No fare ends
  at a connection, and it shows a gap just where the itinerary has one.
- **Every explained line has a price for each flight, and the prices add up to its total.**
- **A price is a fair share plus the flight's own surcharges.** Take those surcharges off in full, and
  what's left is less than a cent from the flight's exact part of the fare that covers it. A fare's
  shares add up to just that fare, and none is more than an earlier one.
- **A receipt divides no amount, code or fare name.** It has all the line's characters in order, and
  differs only in its spaces and line breaks. No row is wider than the paper. Paper is refused only if
  a word of the reading's `spaced_line` is wider, and the refusal gives the narrowest width that would
  do. A negative width counts as 0.
- **`explain`, `price_each_flight` and `wrap_for_receipt` always end, and never panic,** so long as
  memory lasts.
- **`explain` takes at most `max_steps` steps,** and reports `too_complex` only when it needs one more.
  What counts as a step is up to the code. So this proves no limit on time or memory, nor that the
  default is enough for your line.
- **A problem blames what's at fault,** as the table under "Calling it" says. `bad_flight` and
  `bad_detail` name the first bad flight. A line is `unreadable` only if no division follows the
  itinerary, and the offset is the furthest that it can be read. Details make no difference to either,
  except by allowing fares named Q.

**If you change a reading or make your own,** pricing and wrapping still never panic, whatever its indexes
and amounts. Pricing refuses it just as "A price for each flight" says, and any prices that it gives are
fair shares that add up to its total. Nothing checks that such a reading still says what its line does.

The claims state the dialect and the rules apart from the code, in the files that are listed under "A map of
the files". The proofs can't show that those match this page, or the backend.

## What's only tested
These have tests, but no proof:

- A short ticket needs few steps, the default settles a sample of tickets with up to 16 fares of up to nine
  digits, and very long and hostile lines finish. The time and memory that a step takes have only been
  measured by hand, as have the figures under "What to know first".
- The default settles a ticket of 100,000 fares like the example's with every name given, and finds the
  wrong name among 1,000.
- A problem's message describes that problem.
- A receipt has its spaces in the right places, so paper 23 wide will always do. Its rows are as full as
  they can be, and it reads back with no ambiguity.
- The two readings of an ambiguous line look different.
- The C interface and the small caller work. test/hosts.sh runs them under sanitizers, on two threads with
  small stacks, short of memory, and on lines of up to 100,000 flights. It also checks that the interface
  lets any index or amount in a reading through, and runs the two whole programs on this page.

As a check on the claims' dialect, generated lines, sound and damaged, are compared with a slow reader
in tests/model.tests, which lists every division and gives every field of its reading. They're
tried with no details, right ones and wrong ones, and with fares named Q. Prices are compared with its
own, which deal out each fare a cent at a time.

## A map of the files
Start at fareline.stet, which has the calls that C can make. They use these files in src/, in about this
order:

| File | What it does |
|-|-|
| booking.stet | It holds the flights and their details. |
| dialect.stet | It cuts off the total, and finds each piece that may start at a place in the line. |
| route.stet, standing.stet | They say whether a piece may come next, by the itinerary and by the details. |
| lattice.stet | It builds a graph whose paths are the divisions that follow the itinerary and agree. |
| blame.stet | It finds what's at fault if there are none. |
| search.stet, sums.stet | They find up to two paths that add up to the total. |
| budget.stet | It counts the steps that all of that takes. |
| assembly.stet, reading.stet | The first turns a division into a reading, and the second says what a reading is. |
| price.stet, receipt.stet | They price each flight, and space and wrap the line. |

Five more files in src/ are only for claims. They look like the code that they check, but have to stay
apart from it, or one slip would change both. The same goes for tests/model.tests.

| File | What it states |
|-|-|
| promises.stet | It says what's promised of each reading and each problem. |
| syntax.stet, rules.stet | They say how pieces are written, and in what order they may come. |
| agreement.stet | It says when pieces agree with details. |
| meaning.stet | It says what a reading has to say about its pieces. |

What makes a price fair is at the top of src/price.stet. proved.stet has the claims about steps, and those
that compare calls. The longer proofs are in src/proofs/, and Stet keeps the results of slow searches in
proofs/found/.

A module's tests are beside it, with their helpers in src/helpers.tests, and tests/ has more for the whole
library. hosts/c/ has the small caller and the tests from C, which test/hosts.sh runs. NOTES.md has the
rules that must always hold. To check a change, run `stet prove --thorough`, and then
`stet test --thorough --scripts`.
