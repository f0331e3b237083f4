# Notes

## Open questions
None.

## Rules that must always hold
1. The amounts that I'm shown add up to the stated total, to the cent, whether by fare or by flight. My
   flight's price is a share that's less than a cent from its exact part of the fare that covers it, plus
   its own surcharges in full, and no other flight's. That goes for any prices that I get, even if the
   backend changed the reading.
2. The cities that I'm shown are my itinerary's, in its order, with a gap just where it has one.
3. Each of my flights is paid for by exactly one fare, which is the one that the line gives for it. No
   fare ends at a connection.
4. I'm never shown a guess, or a reading that contradicts a fare name or carrier that I gave. A line is
   explained just when exactly one of its divisions passes, and is ambiguous just when more do, unless my
   itinerary or details are bad or the steps run out. A division passes if it follows my itinerary, agrees
   with my details and adds up to the total. Those with fares named Q count just when I give some flight
   that name. So other details only rule divisions out: with none I get the answer of `explain`, and with
   ones that agree with its reading I get that reading, if the steps last.
5. My receipt never divides an amount or a city code, loses nothing, and fits the paper.
6. No line, itinerary or detail, however garbled, crashes or hangs the booking backend. Nor does any
   index or amount in a reading.
7. A refusal prints nothing on my receipt.

## Other rules
- A receipt isn't the line as it was spaced: it has one space between pieces, and between a fare's name
  and its amount. The last row has no line feed.
- A receipt never parts a surcharge's `Q`, or `X/`, `//`, `/-`, a bracket or the currency, from the word
  that it goes with.
- Journeys are listed in the order of their fares in the line, so a side trip's come before the journey
  that it interrupts.
- A line can't begin or end overland.
- Codes are compared as they're spelled. The itinerary has to say LON where the line does, and not LHR.
- A connection may be followed by a gap or a side trip, as in `BA X/NYC //BOS BA LON`.
- An amount may be 0.00, and a flight may land where it took off.
- One overland stretch is never written as two gaps. So a side trip that comes back overland is refused
  if the route goes on overland too, as in `BKK (TG HKT 1.00 /-BKK) //SIN`, or ends there.
- A line that reaches the caller's limit on steps is too complex, even if one division had passed, or it
  was already known that none agrees.
- If any flight is given the name Q, fares named Q also count in finding which flight disagrees, even an
  earlier one.
- A flight's two carriers count alike. Either may be left out, and they may be the same.
- The small caller measures a carrier in bytes, as it does a city. An empty one beside a comma, as in
  `LON-NYC:Y:BA,`, is bad usage.
