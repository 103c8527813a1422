// Tests what only a caller in C can see: the types that cross over, threads, and a large barrier.
#undef NDEBUG
#include "floodgate.h"

#include <assert.h>
#include <pthread.h>
#include <stdio.h>
#include <stdlib.h>
#include <string.h>

static bool is_text(floodgate_Text text, const char *expected) {
  return text.size == strlen(expected) && memcmp(text.data, expected, text.size) == 0;
}

static floodgate_AgreementOrMistake compile(const char *source) {
  return floodgate_Agreement_compile((floodgate_Bytes){(const uint8_t *)source, strlen(source)});
}

static void test_mistake(void) {
  floodgate_AgreementOrMistake compiled = compile("step 5 minutes\nbarrier Gr\xfcnau");
  assert(compiled.kind == floodgate_AgreementOrMistake_failed);
  assert(compiled.failed.line == 2 && is_text(compiled.failed.message, "this isn't UTF-8 text"));
  floodgate_drop_Mistake(&compiled.failed);
}

static void test_decision(void) {
  floodgate_AgreementOrMistake compiled = compile(
      "barrier Mill Weir\nstep 5 minutes\nseason year from Jan 1\n"
      "capacity flap by upstream\n at 0 flows 0 0 0\n at 2 flows 20 40 60\n"
      "gate A capacity flap opens 2 closes 1\ngate B capacity flap opens 2 closes 1\n"
      "clause pool\n priority 2\n release inflow\n"
      "clause town Protect the town\n priority 1\n release at most 35\n");
  assert(compiled.kind == floodgate_AgreementOrMistake_ok);
  floodgate_Outline outline = floodgate_Agreement_outline(&compiled.ok);
  assert(is_text(outline.barrier, "Mill Weir") && outline.step_minutes == 5 && outline.gates.size == 2);
  floodgate_GateOutline b = outline.gates.data[1];
  assert(is_text(b.name, "B") && b.top_notch == 3 && b.opens == 2 && b.closes == 1);

  floodgate_GateState gates[] = {{.opening = 1, .is_broken = true}, {.opening = 1}};
  floodgate_Reading reading = {.date = {1, 8}, .upstream = 1000, .inflow = 50, .gates = {gates, 2}};
  floodgate_DecisionOrBadReading answer = floodgate_Agreement_decide(&compiled.ok, &reading);
  assert(answer.kind == floodgate_DecisionOrBadReading_ok);
  floodgate_Decision *decision = &answer.ok;
  assert(decision->target == 35 && decision->release == 30 && decision->gap == -5);
  assert(decision->openings.data[0] == 1 && decision->openings.data[1] == 2);
  assert(is_text(outline.clauses.data[decision->governing].title, "Protect the town"));
  assert(decision->overridden.size == 1);
  floodgate_Override lost = decision->overridden.data[0];
  assert(is_text(outline.clauses.data[lost.clause].name, "pool") && lost.miss == 20);
  assert(lost.by.kind == floodgate_Cause_clause && lost.by.clause == decision->governing);
  floodgate_drop_Decision(decision);

  gates[1].opening = INT64_MIN;
  answer = floodgate_Agreement_decide(&compiled.ok, &reading);
  assert(answer.kind == floodgate_DecisionOrBadReading_failed);
  assert(answer.failed.kind == floodgate_BadReading_no_such_notch && answer.failed.no_such_notch == 1);

  floodgate_drop_Outline(&outline);
  floodgate_drop_Agreement(&compiled.ok);
}

static floodgate_Agreement holding_agreement(void) {
  floodgate_AgreementOrMistake compiled = compile(
      "barrier Weir\nstep 15 minutes\nseason year from Jan 1\n"
      "capacity flat by upstream\n at 0 flows 100 300 500\n at 9 flows 100 300 500\n"
      "gate G capacity flat opens 3 closes 3\n"
      "clause dike\n priority 1\n when upstream >= 3.00 until 2.80\n hold 40 minutes\n release at least 500\n"
      "clause pool\n priority 2\n release inflow\n");
  assert(compiled.kind == floodgate_AgreementOrMistake_ok);
  return compiled.ok;
}

static floodgate_Reading reading_at(int64_t upstream) {
  static const floodgate_GateState shut = {0};
  return (floodgate_Reading){.date = {1, 8}, .upstream = upstream, .inflow = 300, .gates = {&shut, 1}};
}

typedef struct {
  const floodgate_Agreement *agreement;
  floodgate_Memory memory;
} Branch;

static void expect_step(Branch *branch, int64_t upstream, int64_t target, bool is_dike_held) {
  floodgate_Reading reading = reading_at(upstream);
  floodgate_DecisionOrBadReading answer = floodgate_Agreement_decide_with(branch->agreement, &reading, &branch->memory);
  assert(answer.kind == floodgate_DecisionOrBadReading_ok && answer.ok.target == target);
  assert(answer.ok.held.size == (size_t)is_dike_held && (!is_dike_held || answer.ok.held.data[0] == 0));
  floodgate_drop_Decision(&answer.ok);
}

static void expect_refusal(floodgate_DecisionOrBadReading answer, int kind) {
  assert(answer.kind == floodgate_DecisionOrBadReading_failed && answer.failed.kind == kind);
}

static void test_memory(void) {
  floodgate_Agreement agreement = holding_agreement();
  floodgate_Reading reading = reading_at(2000);
  expect_refusal(floodgate_Agreement_decide(&agreement, &reading), floodgate_BadReading_needs_memory);

  // A caller can save a memory's numbers, and make a memory of them again.
  floodgate_Standing saved[] = {{.steps = 2}, {.steps = 1}};
  Branch restored = {&agreement, {.clauses = {.data = saved, .size = 2}}};
  expect_step(&restored, 2000, 500, true);
  expect_step(&restored, 2000, 300, false);

  restored.memory.clauses.data[1].band = INT64_MAX;
  expect_refusal(floodgate_Agreement_decide_with(&agreement, &reading, &restored.memory),
                 floodgate_BadReading_impossible_memory);
  floodgate_drop_Memory(&restored.memory);
  floodgate_drop_Agreement(&agreement);
}

// This barrier has 5^24 patterns in a step, so it can't be searched one pattern at a time.
enum { gate_count = 24, top_notch = 20, speed = 2, ceiling = 14000, steps = 200, thread_count = 4 };

static floodgate_Agreement large_agreement(void) {
  char *source;
  size_t size;
  FILE *out = open_memstream(&source, &size);
  fputs("barrier Large\nstep 30 minutes\nseason year from Jan 1\n", out);
  for (int gate = 0; gate < gate_count; gate++) {
    fprintf(out, "capacity C%d by head\n at 5 flows", gate);
    for (int notch = 1; notch <= top_notch; notch++) fprintf(out, " %d", notch * (55 + gate - notch));
    fprintf(out, "\ngate G%d capacity C%d opens %d closes %d\n", gate, gate, speed, speed);
  }

  fprintf(out, "clause town\n priority 1\n release at most %d\n", ceiling);
  fputs("clause pool\n priority 3\n release inflow\nclause scour\n priority 2\n neighbors", out);
  for (int gate = 0; gate < gate_count; gate++) fprintf(out, " G%d", gate);
  fputs(" differ by at most 2\n", out);
  fclose(out);

  floodgate_AgreementOrMistake compiled = compile(source);
  free(source);
  assert(compiled.kind == floodgate_AgreementOrMistake_ok);
  return compiled.ok;
}

typedef struct {
  const floodgate_Agreement *agreement;
  int64_t openings[steps][gate_count];
} Run;

static void *run_flood(void *argument) {
  Run *run = argument;
  floodgate_GateState gates[gate_count] = {0};
  for (int step = 0; step < steps; step++) {
    gates[7].is_broken = step >= steps / 4;
    floodgate_Reading reading = {
        .date = {1, 8}, .upstream = 5000, .inflow = 2 * step * (steps - step), .gates = {gates, gate_count}};
    floodgate_DecisionOrBadReading answer = floodgate_Agreement_decide(run->agreement, &reading);
    assert(answer.kind == floodgate_DecisionOrBadReading_ok);

    int64_t release = 0;
    for (int gate = 0; gate < gate_count; gate++) {
      int64_t notch = answer.ok.openings.data[gate];
      assert(0 <= notch && notch <= top_notch);
      assert(llabs(notch - gates[gate].opening) <= (gates[gate].is_broken ? 0 : speed));
      release += notch * (55 + gate - notch);
      gates[gate].opening = run->openings[step][gate] = notch;
    }

    assert(release == answer.ok.release && release <= ceiling);
    assert(answer.ok.gap == release - (reading.inflow < ceiling ? reading.inflow : ceiling));
    if (step == steps / 2) assert(release == ceiling);
    floodgate_drop_Decision(&answer.ok);
  }
  return NULL;
}

static void test_threads_share_a_large_barrier(void) {
  floodgate_Agreement agreement = large_agreement();
  static Run alone, together[thread_count];
  alone.agreement = &agreement;
  run_flood(&alone);

  pthread_t threads[thread_count];
  for (int i = 0; i < thread_count; i++) {
    together[i].agreement = &agreement;
    assert(pthread_create(&threads[i], NULL, run_flood, &together[i]) == 0);
  }
  for (int i = 0; i < thread_count; i++) {
    assert(pthread_join(threads[i], NULL) == 0);
    assert(memcmp(together[i].openings, alone.openings, sizeof alone.openings) == 0);
  }
  floodgate_drop_Agreement(&agreement);
}

// The branch starts one step into the dike's hold, and each round leaves it there again.
static void *run_branch(void *branch) {
  for (int round = 0; round < 1000; round++) {
    expect_step(branch, 2000, 500, true);
    expect_step(branch, 2000, 500, true);
    expect_step(branch, 2000, 300, false);
    expect_step(branch, 3000, 500, false);
  }
  return NULL;
}

static void test_threads_branch_in_mid_flood(void) {
  floodgate_Agreement agreement = holding_agreement();
  Branch trunk = {&agreement, floodgate_Agreement_fresh_memory(&agreement)}, branches[thread_count];
  expect_step(&trunk, 3000, 500, false);

  pthread_t threads[thread_count];
  for (int i = 0; i < thread_count; i++) {
    branches[i] = (Branch){&agreement, floodgate_Memory_clone(&trunk.memory)};
    assert(pthread_create(&threads[i], NULL, run_branch, &branches[i]) == 0);
  }

  floodgate_Reading reading = reading_at(2000);
  reading.date = (floodgate_Date){2, 30};
  expect_refusal(floodgate_Agreement_decide_with(&agreement, &reading, &trunk.memory), floodgate_BadReading_no_such_date);
  run_branch(&trunk);
  floodgate_drop_Memory(&trunk.memory);

  for (int i = 0; i < thread_count; i++) {
    assert(pthread_join(threads[i], NULL) == 0);
    floodgate_drop_Memory(&branches[i].memory);
  }
  floodgate_drop_Agreement(&agreement);
}

// Each gate passes up to 1,000,000 m3/s and may move to any notch, and no clause rules anything out.
// So a decision needs all of the memory that such a barrier can.
static floodgate_AgreementOrMistake vast_agreement(int gates, int notches, int clauses) {
  char *source;
  size_t size;
  FILE *out = open_memstream(&source, &size);
  fputs("barrier Vast\nstep 1 minute\nseason year from Jan 1\ncapacity vast by upstream\n at 0 flows", out);
  for (int notch = 1; notch <= notches; notch++) fprintf(out, " %d", 1000000 * notch / notches);
  for (int gate = 0; gate < gates; gate++) fprintf(out, "\ngate G%d capacity vast opens 999 closes 999", gate);
  fputs("\nclause 1\n priority 1\n release 0\n tolerance 1000000", out);
  for (int i = 2; i <= clauses; i++) fprintf(out, "\nclause %d\n priority %d\n release at most 1000000", i, i);
  fclose(out);

  floodgate_AgreementOrMistake compiled = compile(source);
  free(source);
  return compiled;
}

static void expect_at_memory_limit(floodgate_AgreementOrMistake largest, floodgate_AgreementOrMistake larger,
                                   size_t count) {
  assert(largest.kind == floodgate_AgreementOrMistake_ok && larger.kind == floodgate_AgreementOrMistake_failed);
  floodgate_GateState gates[] = {{.opening = 1}, {.opening = 0}};
  floodgate_Reading reading = {.date = {1, 8}, .gates = {gates, count}};
  floodgate_DecisionOrBadReading answer = floodgate_Agreement_decide(&largest.ok, &reading);
  assert(answer.kind == floodgate_DecisionOrBadReading_ok);
  assert(answer.ok.openings.data[0] == 1 && answer.ok.overridden.size == 0);
  floodgate_drop_Decision(&answer.ok);
  floodgate_drop_Agreement(&largest.ok);
  floodgate_drop_Mistake(&larger.failed);
}

static void test_largest_barriers(void) {
  expect_at_memory_limit(vast_agreement(1, 267, 1), vast_agreement(1, 268, 1), 1);
  expect_at_memory_limit(vast_agreement(2, 1, 4165), vast_agreement(2, 1, 4166), 2);
}

int main(void) {
  test_mistake();
  test_decision();
  test_memory();
  test_threads_share_a_large_barrier();
  test_threads_branch_in_mid_flood();
  test_largest_barriers();
}
