# Notes

## Open questions
SPEC.md calls the dialect made-up and doesn't define it, so README.md does. These choices need the
owner's eye.

- **Is this the dialect that the backend writes?** A fare's name comes before its amount, so
  `Y26450.00` can be divided in several ways, and that is what the total settles. Every amount has
  two decimals, whatever the currency. With no spaces at all, and names that end in digits, many
  longer tickets really are ambiguous: in a random trial, about 1 in 20 with two fares, and 1 in 4 with
  four. If the backend can keep the space after each fare's name, it should.
- **Can the backend pass in the fare names?** Any name is accepted, so in a cramped line a name can hide
  a mistake. With a wrong total, `LONBANYCY450.00USD50.00END` is explained as 50.00 under Y4. With an
  itinerary that lacks the last flight, `LONBANYCAACHIY450.00USD450.00END` is explained as LON-NYC under
  AACHIY. Both pass SPEC.md's rule. Checking the names would refuse both, and settle most ambiguous lines.
- **Should carriers be checked?** SPEC.md only asks that the cities follow the itinerary, and a
  codeshare has two carriers. So the itinerary has none, and the line's are returned as they stand.
- **Can a side trip have a side trip?** Not here: brackets don't nest.
- **Can one overland stretch be written as two gaps?** Not here. So a side trip that comes back overland
  is refused if the route goes on overland too, as in `BKK (TG HKT 1.00 /-BKK) //SIN`, or ends there.
- **May the search give up?** Matching a total is a subset-sum problem, so a short line could hold up
  a booking for hours. SPEC.md gives no limit, so the caller passes one. A line that reaches it is
  reported as too complex, even if one reading had been found. In a random trial of sound tickets with
  8 to 16 fares of up to nine digits, 13 in 200,000 reached the default, and all 13 were ambiguous.

## Rules that must always hold
1. The amounts that I'm shown add up to the stated total, to the cent.
2. The cities that I'm shown are my itinerary's, in its order, with a gap just where it has one.
3. Each of my flights is paid for by exactly one fare, which is the one that the line gives for it. No
   fare ends at a connection.
4. I'm never shown a guess: a line with two readings is reported as ambiguous, and a line with one is
   explained, unless the caller's limit on steps is reached first.
5. My receipt never divides an amount or a city code, loses nothing, and fits the paper.
6. No line or itinerary, however garbled, crashes or hangs the booking backend.

## Other rules
- A receipt isn't the line as it was spaced: it has one space between pieces, and between a fare's name
  and its amount. Rows are filled as far as they can be, and the last has no line feed.
- A receipt never parts `Q`, `X/`, `//`, `/-`, a bracket or the currency from the word that it goes
  with. Paper too narrow for such a word is refused, with the width that would do.
- Journeys are listed in the order of their fares in the line, so a side trip's come before the journey
  that it interrupts.
- A gap in the itinerary has to be written in the line, and a gap in the line has to end where the next
  flight leaves. So a line can't begin or end overland.
- Codes are compared as they're spelled. The itinerary has to say LON where the line does, and not LHR.
- A connection may be followed by a gap or a side trip, as in `BA X/NYC //BOS BA LON`.
- An amount may be 0.00, and a flight may land where it took off.
