# Notes

## Open questions
None.

## Rules that must always hold
1. The amounts that I'm shown add up to the stated total, to the cent, whether by fare or by flight.
2. The cities that I'm shown are my itinerary's, in its order, with a gap just where it has one.
3. Each of my flights is paid for by exactly one fare, which is the one that the line gives for it. No
   fare ends at a connection.
4. I'm never shown a guess: a line is explained just when exactly one reading passes, and is ambiguous
   just when more do, unless my itinerary or details are bad or the steps run out. A reading passes if it
   follows my itinerary, agrees with my details and adds up to the total. Readings with fares named Q
   count just when I give some flight that name.
5. My receipt never divides an amount or a city code, loses nothing, and fits the paper.
6. No line, itinerary or detail, however garbled, crashes or hangs the booking backend. Nor does any
   index or amount in a reading.
7. I'm never shown a reading that contradicts a fare name or carrier that I gave.
8. Giving no details gets me the answer of `explain`, which takes none. Giving details that agree with
   its reading gets me that same reading, unless I give the name Q or the steps run out.
9. My flight's share is less than a cent away from its exact part of the fare that covers it.
10. A surcharge goes in full to the flight that it covers, and to no other.
11. Any prices that I get are fair shares that add up to the total, even if the backend changed the reading.
12. A refusal prints nothing on my receipt.

## Other rules
- A receipt isn't the line as it was spaced: it has one space between pieces, and between a fare's name
  and its amount. Rows are filled as far as they can be, and the last has no line feed.
- A receipt never parts a surcharge's `Q`, or `X/`, `//`, `/-`, a bracket or the currency, from the word
  that it goes with. Paper too narrow for such a word is refused, with the width that would do.
- Journeys are listed in the order of their fares in the line, so a side trip's come before the journey
  that it interrupts.
- A gap in the itinerary has to be written in the line, and a gap in the line has to end where the next
  flight leaves. So a line can't begin or end overland.
- Codes are compared as they're spelled. The itinerary has to say LON where the line does, and not LHR.
- A connection may be followed by a gap or a side trip, as in `BA X/NYC //BOS BA LON`.
- An amount may be 0.00, and a flight may land where it took off.
- One overland stretch is never written as two gaps. So a side trip that comes back overland is refused
  if the route goes on overland too, as in `BKK (TG HKT 1.00 /-BKK) //SIN`, or ends there.
- A line that reaches the caller's limit on steps is too complex, even if one reading had been found, or
  it was already known that none agrees.
- If any flight is given the name Q, fares named Q also count in finding which flight disagrees, even an
  earlier one.
- A flight's two carriers count alike. Either may be left out, and they may be the same.
- The small caller measures a carrier in bytes, as it does a city. An empty one beside a comma, as in
  `LON-NYC:Y:BA,`, is bad usage.
- A fare's shares add up to that fare, so an odd cent never moves to another fare's flight.
