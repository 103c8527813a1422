// A small river simulator that tries an agreement against imagined floods. It keeps the water and
// the clock, and the library sets the gates. Its river is sized for examples/altwasser.rules.
#include "floodgate.h"

#include <inttypes.h>
#include <math.h>
#include <stdio.h>
#include <stdlib.h>
#include <string.h>

// The library's text has no zero byte after it, so print it with "%.*s".
#define TEXT(text) (int)(text).size, (text).data

enum { flood_minutes = 10 * 24 * 60, trace_minutes = 12 * 60 };
static const double pool_area = 60e6;  // Square meters.
static const double dike_crest = 153.0;

typedef struct {
  floodgate_Agreement agreement;
  floodgate_Outline outline;
} Barrier;

typedef struct {
  int first_day;     // Days after January 1.
  double base, peak; // Inflows.
  int jammed_gate;   // This is -1 if no gate jams.
  int jam_minute;
} Flood;

// What became of a clause, in steps.
typedef struct { long governed, lost_to_clause, lost_to_gates; } Tally;

// How hard the gates worked. A reversal is a gate moving against the way that it moved in the step
// just before.
typedef struct { long notches, reversals; } Wear;

static void *allocate(size_t count, size_t size) {
  void *memory = calloc(count, size);
  if (!memory) { perror("simulator"); exit(1); }
  return memory;
}

// Returns a number from 0 up to 1. This is SplitMix64, so a flood is the same on every machine.
static double draw(uint64_t *state) {
  uint64_t bits = *state += 0x9e3779b97f4a7c15;
  bits = (bits ^ bits >> 30) * 0xbf58476d1ce4e5b9;
  bits = (bits ^ bits >> 27) * 0x94d049bb133111eb;
  return (double)((bits ^ bits >> 31) >> 11) * 0x1p-53;
}

static Flood imagine_flood(uint64_t seed, size_t gate_count) {
  Flood flood;
  flood.first_day = (int)(365 * draw(&seed));
  flood.base = 900 + 1200 * draw(&seed);
  flood.peak = 3000 + 7000 * pow(draw(&seed), 2);
  flood.jammed_gate = draw(&seed) < 0.25 ? (int)((double)gate_count * draw(&seed)) : -1;
  flood.jam_minute = (int)(flood_minutes / 2 * draw(&seed));
  return flood;
}

static double inflow_at(const Flood *flood, int minute) {
  double time = minute / (3.0 * 24 * 60);  // The crest comes after three days.
  return flood->base + (flood->peak - flood->base) * pow(time * exp(1 - time), 6);
}

static double steady_tailwater(double release) { return 138 + 0.038 * pow(release, 0.6); }

static floodgate_Date date_after(int days) {
  static const int lengths[] = {31, 28, 31, 30, 31, 30, 31, 31, 30, 31, 30, 31};
  int month = 0;
  for (days %= 365; days >= lengths[month]; month++) days -= lengths[month];
  return (floodgate_Date){.month = month + 1, .day = days + 1};
}

static void print_step(const Barrier *barrier, int minute, const floodgate_Reading *reading,
                       const floodgate_Decision *decision) {
  const floodgate_ClauseOutline *clauses = barrier->outline.clauses.data;
  printf("%4d %6" PRId64 " %6.2f %6" PRId64 " %+5" PRId64 "  %-6.*s", minute / 60, reading->inflow,
         (double)reading->upstream / 1000, decision->target, decision->gap,
         TEXT(clauses[decision->governing].name));
  for (size_t i = 0; i < decision->openings.size; i++)
    printf("%3" PRId64 "%c", decision->openings.data[i], reading->gates.data[i].is_broken ? '*' : ' ');

  for (size_t i = 0; i < decision->overridden.size; i++) {
    floodgate_Override lost = decision->overridden.data[i];
    printf("%s %.*s by ", i ? "," : "", TEXT(clauses[lost.clause].name));
    if (lost.by.kind == floodgate_Cause_gates) printf("gates");
    else printf("%.*s", TEXT(clauses[lost.by.clause].name));
  }

  for (size_t i = 0; i < decision->held.size; i++)
    printf("%s%.*s", i ? ", " : " (held: ", TEXT(clauses[decision->held.data[i]].name));
  puts(decision->held.size ? ")" : "");
}

// Returns the highest level that the pool reached.
static double run_flood(const Barrier *barrier, long number, bool is_traced, Tally *tallies, Wear *wear) {
  size_t gate_count = barrier->outline.gates.size;
  int step = (int)barrier->outline.step_minutes;
  Flood flood = imagine_flood((uint64_t)number, gate_count);
  floodgate_GateState *gates = allocate(gate_count, sizeof *gates);
  for (size_t i = 0; i < gate_count; i++) gates[i].opening = 1;
  int64_t *last_moves = allocate(gate_count, sizeof *last_moves);
  double pool = 151, highest = pool, tailwater = steady_tailwater(flood.base);
  floodgate_Memory memory = floodgate_Agreement_fresh_memory(&barrier->agreement);

  for (int minute = 0; minute < flood_minutes; minute += step) {
    if (flood.jammed_gate >= 0 && minute >= flood.jam_minute) gates[flood.jammed_gate].is_broken = true;
    floodgate_Reading reading = {
        .date = date_after(flood.first_day + minute / (24 * 60)),
        .upstream = llround(pool * 1000),
        .downstream = llround(tailwater * 1000),
        .inflow = llround(inflow_at(&flood, minute)),
        .gates = {gates, gate_count},
    };
    floodgate_DecisionOrBadReading answer = floodgate_Agreement_decide_with(&barrier->agreement, &reading, &memory);
    if (answer.kind != floodgate_DecisionOrBadReading_ok) {
      bool is_off_table = answer.failed.kind == floodgate_BadReading_outside_capacity_table;
      fprintf(stderr, "flood %ld, hour %d: the reading with levels %.2f and %.2f is %s\n", number,
              minute / 60, pool, tailwater, is_off_table ? "outside a capacity table" : "impossible");
      exit(1);
    }

    floodgate_Decision *decision = &answer.ok;
    if (is_traced && minute % trace_minutes < step) print_step(barrier, minute, &reading, decision);
    tallies[decision->governing].governed++;
    for (size_t i = 0; i < decision->overridden.size; i++) {
      floodgate_Override lost = decision->overridden.data[i];
      if (lost.by.kind == floodgate_Cause_gates) tallies[lost.clause].lost_to_gates++;
      else tallies[lost.clause].lost_to_clause++;
    }

    for (size_t i = 0; i < gate_count; i++) {
      int64_t move = decision->openings.data[i] - gates[i].opening;
      wear->notches += llabs(move);
      wear->reversals += move * last_moves[i] < 0;
      last_moves[i] = move;
      gates[i].opening = decision->openings.data[i];
    }

    pool += (double)(reading.inflow - decision->release) * 60 * step / pool_area;
    tailwater += (steady_tailwater((double)decision->release) - tailwater) * (1 - exp(-step / 120.0));
    highest = fmax(highest, pool);
    floodgate_drop_Decision(decision);
  }

  floodgate_drop_Memory(&memory);
  free(last_moves);
  free(gates);
  return highest;
}

static void run_study(const Barrier *barrier, long floods, Tally *tallies) {
  long overtopped = 0, worst = 0;
  double highest = 0;
  Wear wear = {0};
  for (long number = 1; number <= floods; number++) {
    double level = run_flood(barrier, number, false, tallies, &wear);
    overtopped += level > dike_crest;
    if (level > highest) { highest = level; worst = number; }
  }

  printf("%.*s: %ld of %ld floods topped the dikes. The worst was flood %ld, at %.2f m.\n\n",
         TEXT(barrier->outline.barrier), overtopped, floods, worst, highest);
  puts("           steps  overridden  overridden");
  puts("clause  governed by a clause    by gates");
  for (size_t i = 0; i < barrier->outline.clauses.size; i++) {
    floodgate_ClauseOutline clause = barrier->outline.clauses.data[i];
    printf("%-6.*s %9ld %11ld %11ld  %.*s\n", TEXT(clause.name), tallies[i].governed,
           tallies[i].lost_to_clause, tallies[i].lost_to_gates, TEXT(clause.title));
  }
  printf("\nThe gates moved %ld notches, with %ld reversals.\n", wear.notches, wear.reversals);
}

static Barrier load_barrier(const char *path) {
  FILE *file = fopen(path, "rb");
  if (!file) { perror(path); exit(1); }
  uint8_t *source = NULL;
  size_t size = 0;
  while (!feof(file)) {
    source = realloc(source, size + BUFSIZ);
    if (source) size += fread(source + size, 1, BUFSIZ, file);
    if (!source || ferror(file)) { perror(path); exit(1); }
  }
  fclose(file);

  floodgate_AgreementOrMistake compiled = floodgate_Agreement_compile((floodgate_Bytes){source, size});
  free(source);
  if (compiled.kind != floodgate_AgreementOrMistake_ok) {
    fprintf(stderr, "%s:%" PRId64 ": %.*s\n", path, compiled.failed.line, TEXT(compiled.failed.message));
    floodgate_drop_Mistake(&compiled.failed);
    exit(1);
  }
  return (Barrier){.agreement = compiled.ok, .outline = floodgate_Agreement_outline(&compiled.ok)};
}

int main(int argc, char **argv) {
  char *rest = "";
  long number = argc == 4 ? strtol(argv[3], &rest, 10) : 0;
  if (number < 1 || *rest || (strcmp(argv[2], "study") && strcmp(argv[2], "trace"))) {
    fputs("usage: simulator AGREEMENT study COUNT\n       simulator AGREEMENT trace FLOOD\n", stderr);
    return 2;
  }

  Barrier barrier = load_barrier(argv[1]);
  Tally *tallies = allocate(barrier.outline.clauses.size, sizeof *tallies);
  if (strcmp(argv[2], "study") == 0) {
    run_study(&barrier, number, tallies);
  } else {
    puts("hour inflow   pool target   gap  clause  openings (* is broken), and what was overridden");
    run_flood(&barrier, number, true, tallies, &(Wear){0});
  }

  free(tallies);
  floodgate_drop_Outline(&barrier.outline);
  floodgate_drop_Agreement(&barrier.agreement);
}
