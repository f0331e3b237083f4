// Tests what only a C caller can show: raw bytes, changed readings, threads, small stacks and very
// long lines.
#include <pthread.h>
#include <stdio.h>
#include <stdlib.h>
#include <string.h>
#include "fareline.h"

#define EXPECT(condition) \
  ((condition) ? (void)0 : (fprintf(stderr, "FAILED at line %d: %s\n", __LINE__, #condition), exit(1)))

static const fareline_U8Array3 lon = {{'L', 'O', 'N'}}, nyc = {{'N', 'Y', 'C'}};

// Explains a line whose itinerary goes back and forth between LON and `away`.
static fareline_ReadingOrProblem explain(const char *line, size_t size, fareline_U8Array3 away,
                                         size_t flight_count) {
  fareline_Flight outward = {.from = lon, .to = away}, homeward = {.from = away, .to = lon};
  fareline_Flight *flights = calloc(flight_count + 1, sizeof *flights);
  EXPECT(flights);
  for (size_t i = 0; i < flight_count; i++) flights[i] = i % 2 ? homeward : outward;
  fareline_ReadingOrProblem result = fareline_explain(
      (fareline_Bytes){(const uint8_t *)line, size}, (fareline_FlightSlice){flights, flight_count},
      fareline_default_max_steps);
  free(flights);
  return result;
}

static bool fails_with(fareline_ReadingOrProblem result, int kind) {
  if (result.kind == fareline_ReadingOrProblem_ok) return false;
  bool is_match = result.failed.kind == kind;
  fareline_drop_Problem(&result.failed);
  return is_match;
}

// Returns `start`, then `count` copies of `middle`, then `end`. The caller frees it.
static char *repeated(const char *start, const char *middle, size_t count, const char *end) {
  char *line = malloc(strlen(start) + strlen(middle) * count + strlen(end) + 1);
  EXPECT(line);
  char *at = stpcpy(line, start);
  for (size_t i = 0; i < count; i++) at = stpcpy(at, middle);
  strcpy(at, end);
  return line;
}

static void test_raw_bytes(void) {
  const char garbled[] = "LONBANYC\xff\0Y450.00USD450.00END";
  EXPECT(fails_with(explain(garbled, sizeof garbled - 1, nyc, 1), fareline_Problem_unreadable));
  EXPECT(fails_with(explain(NULL, 0, nyc, 1), fareline_Problem_no_total));
  EXPECT(fails_with(explain(NULL, 0, nyc, 0), fareline_Problem_no_flights));
}

static void test_long_ticket(void) {
  char *line = repeated("LON", "BANYCQ1.00BALONY2.00", 50000, "USD150000.00END");
  fareline_ReadingOrProblem result = explain(line, strlen(line), nyc, 100000);
  free(line);  // A reading borrows nothing.
  EXPECT(result.kind == fareline_ReadingOrProblem_ok);
  EXPECT(result.ok.journeys.size == 50000 && result.ok.surcharges.size == 50000);
  EXPECT(result.ok.journeys.data[49999].flights.data[1] == 99999);

  fareline_TextOrTooNarrow wrapped = fareline_wrap_for_receipt(&result.ok, 40);
  EXPECT(wrapped.kind == fareline_TextOrTooNarrow_ok && wrapped.ok.size == result.ok.spaced_line.size);
  fareline_drop_Text(&wrapped.ok);

  wrapped = fareline_wrap_for_receipt(&result.ok, 11);
  EXPECT(wrapped.kind == fareline_TextOrTooNarrow_failed && wrapped.failed.needed == 12);
  fareline_drop_Reading(&result.ok);
}

static void test_long_ticket_with_details(void) {
  enum { COUNT = 100000 };
  const fareline_BookedFlight outward = {.flight = {.from = lon, .to = nyc},
                                         .details.fare_name = {(const uint8_t *)"Y1", 2}};
  const fareline_BookedFlight homeward = {.flight = {.from = nyc, .to = lon},
                                          .details.fare_name = {(const uint8_t *)"Y", 1}};
  fareline_BookedFlight *flights = calloc(COUNT, sizeof *flights);
  EXPECT(flights);
  for (size_t i = 0; i < COUNT; i++) flights[i] = i % 2 ? homeward : outward;

  char *line = repeated("LON", "BANYCY1375.00BALONY1375.00", COUNT / 2, "USD87500000.00END");
  const fareline_Bytes bytes = {(const uint8_t *)line, strlen(line)};
  const fareline_BookedFlightSlice booked = {flights, COUNT};
  fareline_ReadingOrProblem result = fareline_explain_with_details(bytes, booked, fareline_default_max_steps);
  EXPECT(result.kind == fareline_ReadingOrProblem_ok && result.ok.journeys.size == COUNT);
  for (size_t i = 0; i < COUNT; i++) EXPECT(result.ok.journeys.data[i].amount == (i % 2 ? 137500 : 37500));
  fareline_drop_Reading(&result.ok);

  // A name may hold any bytes, as a line may.
  flights[COUNT - 1].details.fare_name = (fareline_Bytes){(const uint8_t *)"Y\0\xff", 3};
  result = fareline_explain_with_details(bytes, booked, fareline_default_max_steps);
  EXPECT(fails_with(result, fareline_Problem_bad_detail) && result.failed.bad_detail == COUNT - 1);
  free(line);
  free(flights);
}

// One fare covers all the flights, and leaves a cent over for each of the first 777.
static void test_prices_of_long_ticket(void) {
  enum { COUNT = 100000 };
  char *line = repeated("LON", "BANYCQ1.00BALON", COUNT / 2, "Y1234007.77USD1284007.77END");
  fareline_ReadingOrProblem result = explain(line, strlen(line), nyc, COUNT);
  free(line);
  EXPECT(result.kind == fareline_ReadingOrProblem_ok);

  fareline_Decimal2ListOrBadReading prices = fareline_price_each_flight(&result.ok);
  result.ok.surcharges.data[0].flight = COUNT;
  EXPECT(fareline_price_each_flight(&result.ok).kind == fareline_Decimal2ListOrBadReading_failed);
  fareline_drop_Reading(&result.ok);  // The prices borrow nothing.

  EXPECT(prices.kind == fareline_Decimal2ListOrBadReading_ok && prices.ok.size == COUNT);
  for (size_t i = 0; i < COUNT; i++) EXPECT(prices.ok.data[i] == (i < 777 ? 1235 : 1234) + (i % 2 ? 0 : 100));
  fareline_drop_Decimal2List(&prices.ok);
}

static bool wraps_as(const fareline_Reading *reading, const char *wanted) {
  fareline_TextOrTooNarrow wrapped = fareline_wrap_for_receipt(reading, 60);
  if (wrapped.kind == fareline_TextOrTooNarrow_failed) return false;
  bool is_match = wrapped.ok.size == strlen(wanted) && !memcmp(wrapped.ok.data, wanted, wrapped.ok.size);
  fareline_drop_Text(&wrapped.ok);
  return is_match;
}

static void test_bad_readings(void) {
  const struct { int64_t first, second, fare, surcharged, surcharge, total; } changes[] = {
      {0, 1, 10000, -1, 1000, 11000},
      {0, 1, 10000, INT64_MAX, 1000, 11000},
      {0, -1, 10000, 0, 1000, 11000},
      {0, INT64_MIN, 10000, 0, 1000, 11000},
      {0, 1, 10000, 0, -1000, 9000},
      {0, 1, -500, 0, 1000, 500},
      {0, 1, 10000, 0, 1000, -1},
  };
  const char line[] = "LONBANYCQ10.00BALONY100.00USD110.00END";
  fareline_ReadingOrProblem result = explain(line, strlen(line), nyc, 2);
  EXPECT(result.kind == fareline_ReadingOrProblem_ok);
  fareline_Reading *reading = &result.ok;
  for (size_t i = 0; i < sizeof changes / sizeof *changes; i++) {
    reading->journeys.data[0].flights.data[0] = changes[i].first;
    reading->journeys.data[0].flights.data[1] = changes[i].second;
    reading->journeys.data[0].amount = changes[i].fare;
    reading->surcharges.data[0].flight = changes[i].surcharged;
    reading->surcharges.data[0].amount = changes[i].surcharge;
    reading->total = changes[i].total;
    EXPECT(fareline_price_each_flight(reading).kind == fareline_Decimal2ListOrBadReading_failed);
    EXPECT(wraps_as(reading, "LON BA NYC Q10.00 BA LON Y 100.00 USD110.00 END"));
  }
  fareline_drop_Reading(reading);
}

// Tries every mix of these values in all of a reading's indexes and amounts. Only C can pass one that's
// outside its type in Stet, so no claim would notice if a field's type had a range.
static void test_any_numbers_in_a_reading(void) {
  const int64_t values[] = {INT64_MIN, -1, 0, 1, 2, INT64_MAX};
  enum { VALUE_COUNT = sizeof values / sizeof *values, FIELD_COUNT = 7 };
  const char line[] = "LON BA NYC Q1.00 //LON BA NYC Y 2.00 USD3.00 END";
  const fareline_Flight flights[] = {{.from = lon, .to = nyc}, {.from = lon, .to = nyc}};
  fareline_ReadingOrProblem result = fareline_explain((fareline_Bytes){(const uint8_t *)line, strlen(line)},
                                                      (fareline_FlightSlice){flights, 2}, fareline_default_max_steps);
  EXPECT(result.kind == fareline_ReadingOrProblem_ok);
  fareline_Reading *reading = &result.ok;
  fareline_Journey *fare = reading->journeys.data;
  fareline_Surcharge *extra = reading->surcharges.data;
  int64_t *covered = fare->flights.data;
  int64_t *fields[FIELD_COUNT] = {&covered[0], &covered[1], &fare->amount, &extra->flight, &extra->amount,
                                  &reading->total, &reading->gaps.data[0].next_flight};

  size_t mix_count = 1;
  for (size_t i = 0; i < FIELD_COUNT; i++) mix_count *= VALUE_COUNT;
  for (size_t mix = 0; mix < mix_count; mix++) {
    for (size_t i = 0, rest = mix; i < FIELD_COUNT; i++, rest /= VALUE_COUNT) *fields[i] = values[rest % VALUE_COUNT];
    EXPECT(wraps_as(reading, line));

    bool has_right_flights = covered[0] == 0 && covered[1] == 1 && (extra->flight == 0 || extra->flight == 1);
    bool adds_up = 0 <= fare->amount && fare->amount <= reading->total && extra->amount == reading->total - fare->amount;
    fareline_Decimal2ListOrBadReading prices = fareline_price_each_flight(reading);
    EXPECT((prices.kind == fareline_Decimal2ListOrBadReading_ok) == (has_right_flights && adds_up));
    if (prices.kind == fareline_Decimal2ListOrBadReading_failed) continue;
    EXPECT(prices.ok.size == 2 && prices.ok.data[0] + prices.ok.data[1] == reading->total);
    fareline_drop_Decimal2List(&prices.ok);
  }
  fareline_drop_Reading(reading);
}

static void test_long_runs(void) {
  const char *fillers[] = {"9", " ", "Y", "(", "."};
  for (size_t i = 0; i < sizeof fillers / sizeof *fillers; i++) {
    char *line = repeated("LONBANYCY", fillers[i], 1000000, "USD1.00END");
    EXPECT(fails_with(explain(line, strlen(line), nyc, 1), fareline_Problem_unreadable));
    free(line);
  }
}

// Each BALON before an amount may be a flight or a fare's name, so the graph is quadratic.
static void test_hostile_line(void) {
  char *line = repeated("LON", "BALONBALON1.00", 10000, "USD10000.00END");
  EXPECT(fails_with(explain(line, strlen(line), lon, 15000), fareline_Problem_too_complex));
  free(line);
}

// The limit rises until the call has enough, so memory runs out at many places in it.
static void test_running_out_of_memory(void) {
  const char line[] = "LONBANYCY1375.00BALONY1375.00USD1750.00END";
  const fareline_Bytes bytes = {(const uint8_t *)line, sizeof line - 1};
  const fareline_Flight flights[] = {{.from = lon, .to = nyc}, {.from = nyc, .to = lon}};
  const fareline_FlightSlice itinerary = {flights, 2};
  for (volatile size_t limit = 1; limit < 1 << 20; limit += 64) {
    fareline_Heap heap = {.limit = limit};
    fareline_ReadingOrProblem result;
    fareline_TryStatus status =
        fareline_TRY(&heap, result = fareline_explain(bytes, itinerary, fareline_default_max_steps));
    if (status == fareline_OUT_OF_MEMORY) continue;

    EXPECT(status == fareline_RETURNED && limit > 1);
    EXPECT(result.kind == fareline_ReadingOrProblem_failed && result.failed.kind == fareline_Problem_ambiguous);
    EXPECT(fareline_TRY(&heap, fareline_drop_Problem(&result.failed)) == fareline_RETURNED);
    return;
  }
  EXPECT(!"a megabyte is enough");
}

static void *run_tests(void *unused) {
  test_raw_bytes();
  test_long_ticket();
  test_long_ticket_with_details();
  test_prices_of_long_ticket();
  test_bad_readings();
  test_any_numbers_in_a_reading();
  test_long_runs();
  test_hostile_line();
  test_running_out_of_memory();
  return unused;
}

int main(void) {
  pthread_attr_t small_stack;
  EXPECT(pthread_attr_init(&small_stack) == 0 && pthread_attr_setstacksize(&small_stack, 256 << 10) == 0);
  pthread_t threads[2];
  for (int i = 0; i < 2; i++) EXPECT(pthread_create(&threads[i], &small_stack, run_tests, NULL) == 0);
  for (int i = 0; i < 2; i++) EXPECT(pthread_join(threads[i], NULL) == 0);
  pthread_attr_destroy(&small_stack);
}
