// A small caller. It explains one line, and prints it wrapped for a receipt.
#include <errno.h>
#include <inttypes.h>
#include <stdio.h>
#include <stdlib.h>
#include <string.h>
#include "fareline.h"

enum { EXPLAINED, REFUSED, BAD_USAGE, NOT_WRITTEN };

static void print_amount(fareline_Decimal2 hundredths) {
  printf("%8" PRId64 ".%02" PRId64 "  ", hundredths / 100, hundredths % 100);
}

static void print_flight(const fareline_Leg *leg) {
  printf("%.2s %.3s-%.3s", leg->carrier.data, leg->from.data, leg->to.data);
}

static void print_journey(const fareline_Journey *journey, const fareline_Leg *legs) {
  print_amount(journey->amount);
  printf(journey->is_side_trip ? "side trip fare " : "fare ");
  if (journey->fare_name.size) printf("%.*s ", (int)journey->fare_name.size, journey->fare_name.data);
  for (size_t i = 0; i < journey->flights.size; i++) {
    printf(i == 0 ? "for " : ", ");
    print_flight(&legs[journey->flights.data[i]]);
  }
  printf("\n");
}

static void print_fares_and_surcharges(const fareline_Reading *reading) {
  for (size_t i = 0; i < reading->journeys.size; i++) {
    print_journey(&reading->journeys.data[i], reading->legs.data);
  }
  for (size_t i = 0; i < reading->surcharges.size; i++) {
    print_amount(reading->surcharges.data[i].amount);
    printf("surcharge on ");
    print_flight(&reading->legs.data[reading->surcharges.data[i].flight]);
    printf("\n");
  }
}

static void print_prices(const fareline_Reading *reading) {
  fareline_Decimal2ListOrBadReading prices = fareline_price_each_flight(reading);
  // Only a reading that its caller has changed is refused.
  if (prices.kind == fareline_Decimal2ListOrBadReading_failed) abort();
  for (size_t i = 0; i < prices.ok.size; i++) {
    print_amount(prices.ok.data[i]);
    printf("flight ");
    print_flight(&reading->legs.data[i]);
    printf("\n");
  }
  fareline_drop_Decimal2List(&prices.ok);
}

static void print_reading(const fareline_Reading *reading, bool is_by_flight) {
  if (is_by_flight) {
    print_prices(reading);
  } else {
    print_fares_and_surcharges(reading);
  }
  print_amount(reading->total);
  printf("total in %.3s\n", reading->currency.data);
  for (size_t i = 0; i < reading->gaps.size; i++) {
    printf("Overland from %.3s to %.3s\n", reading->gaps.data[i].from.data, reading->gaps.data[i].to.data);
  }
}

// It wraps the line first, so that paper that's too narrow gets nothing at all.
static int print_receipt(const fareline_Reading *reading, int64_t width, bool is_by_flight) {
  fareline_TextOrTooNarrow wrapped = fareline_wrap_for_receipt(reading, width);
  if (wrapped.kind == fareline_TextOrTooNarrow_failed) {
    fprintf(stderr, "the receipt needs a width of %" PRId64 "\n", wrapped.failed.needed);
    return REFUSED;
  }
  print_reading(reading, is_by_flight);
  printf("\n%.*s\n", (int)wrapped.ok.size, wrapped.ok.data);
  fareline_drop_Text(&wrapped.ok);
  return EXPLAINED;
}

static void report_text(fareline_Text text) { fprintf(stderr, "%.*s\n", (int)text.size, text.data); }

static void report_problem(const fareline_Problem *problem) {
  fareline_Text message = fareline_Problem_message(problem);
  report_text(message);
  fareline_drop_Text(&message);
  if (problem->kind == fareline_Problem_ambiguous) {
    report_text(problem->ambiguous.first.spaced_line);
    report_text(problem->ambiguous.second.spaced_line);
  }
}

static int explain(const char *line, fareline_BookedFlightSlice flights, int64_t width, bool is_by_flight) {
  fareline_Bytes bytes = {(const uint8_t *)line, strlen(line)};
  fareline_ReadingOrProblem result = fareline_explain_with_details(bytes, flights, fareline_default_max_steps);
  if (result.kind == fareline_ReadingOrProblem_failed) {
    report_problem(&result.failed);
    fareline_drop_Problem(&result.failed);
    return REFUSED;
  }
  int status = print_receipt(&result.ok, width, is_by_flight);
  fareline_drop_Reading(&result.ok);
  return status;
}

// Reads nothing, or BA, or BA,AA. The library judges what the characters are.
static bool read_carriers(const char *text, fareline_Details *details) {
  if (!*text) return true;
  for (size_t i = 0; i < 2; i++, text += 3) {
    if (strcspn(text, ",:") != 2) return false;
    details->carriers.data[i].is_some = true;
    memcpy(details->carriers.data[i].value.data, text, 2);
    if (text[2] != ',') return !text[2];
  }
  return false;
}

// Returns false for bad usage. The fare's name is borrowed from the text.
static bool read_flight(const char *text, fareline_BookedFlight *booked) {
  if (strlen(text) < 7 || text[3] != '-') return false;
  *booked = (fareline_BookedFlight){0};
  memcpy(booked->flight.from.data, text, 3);
  memcpy(booked->flight.to.data, text + 4, 3);
  if (text[7] != ':') return !text[7];

  const char *name = text + 8;
  size_t size = strcspn(name, ":");
  booked->details.fare_name = (fareline_Bytes){(const uint8_t *)name, size};
  return !name[size] || read_carriers(name + size + 1, &booked->details);
}

static int usage(void) {
  fprintf(stderr, "usage: explain [--by-flight] WIDTH LINE FROM-TO[:NAME[:CARRIER[,CARRIER]]]...\n");
  return BAD_USAGE;
}

int main(int argc, char **argv) {
  bool is_by_flight = argc > 1 && strcmp(argv[1], "--by-flight") == 0;
  if (is_by_flight) {
    argc--;
    argv++;
  }
  if (argc < 4) return usage();
  char *end;
  errno = 0;
  int64_t width = strtoll(argv[1], &end, 10);
  if (errno || end == argv[1] || *end) return usage();

  size_t count = (size_t)argc - 3;
  fareline_BookedFlight flights[count];
  for (size_t i = 0; i < count; i++) {
    if (!read_flight(argv[3 + i], &flights[i])) return usage();
  }
  int status = explain(argv[2], (fareline_BookedFlightSlice){flights, count}, width, is_by_flight);
  if (fflush(stdout) || ferror(stdout)) {
    fprintf(stderr, "the output couldn't be written\n");
    return NOT_WRITTEN;
  }
  return status;
}
