// Times large scans whose rounds cost nothing, so that all of the time is the library's.
#include <math.h>
#include <stdio.h>
#include <stdlib.h>
#include <time.h>

#include "helpers.h"
#include "nurse.h"

enum { MOST_POINTS = 100000 };

// How a point behaves. An easy one converges at once on the energy of its start, which is 0 for a
// fresh guess. One at a cliff converges on its own lower energy, which is then passed back.
// A stuck one stalls until it gets smaller steps.
typedef enum { EASY, CLIFF, STUCK, BROKEN, RUNAWAY } Kind;

static Kind kinds[MOST_POINTS];

// What's done to the budgets before every report. Wavering raises the point budget by 1, and cuts it
// again if that's allowed. Rationing changes it by 1, and leaves the scan just one more round.
typedef enum { STEADY, WAVERING, RATIONED } Budgeting;

typedef struct {
  int count;
  int64_t point_budget;
  bool sweep_back;
  Budgeting budgeting;
  int seconds;
} Plan;

typedef struct {
  int64_t rounds;
  // The pairs that are agreed are only counted if no point has failed.
  int failed, on_lowest, agreed;
} Tally;

static void change_budgets(nurse_Scan *scan, Plan plan, int64_t round) {
  if (plan.budgeting == WAVERING) {
    (void)nurse_Scan_set_budgets(scan, plan.point_budget + 1, INT64_MAX);
    (void)nurse_Scan_set_budgets(scan, plan.point_budget, INT64_MAX);
  } else if (plan.budgeting == RATIONED) {
    set_budgets(scan, plan.point_budget + round % 2, round + 1);
  }
}

// The last point's cliff is the lowest, at -1.
static Tally run(Plan plan) {
  static double positions[MOST_POINTS], saved[MOST_POINTS];
  for (int i = 0; i < plan.count; i++) positions[i] = i;
  nurse_Settings settings = {.tolerance = 1e-8, .jump_size = 0.01, .point_budget = plan.point_budget,
                             .scan_budget = INT64_MAX, .patience = 8, .sweep_back = plan.sweep_back};

  clock_t deadline = clock() + plan.seconds * CLOCKS_PER_SEC;
  nurse_Scan made = new_scan(positions, plan.count, &settings), *scan = &made;

  double start = 0.0;
  int age = 0;
  for (nurse_OrderOrNone next; (next = nurse_Scan_order(scan)).is_some;) {
    nurse_Order order = next.value;
    if (order.round % 1000 == 0) EXPECT(clock() < deadline);
    if (nurse_Action_loads_start(order.action)) {
      start = order.start.kind == nurse_Start_neighbor ? saved[order.start.neighbor.point] : 0.0;
      age = 0;
    }

    change_budgets(scan, plan, order.round);
    age++;
    double energy = start, error = 0.0;
    switch (kinds[order.point]) {
      case EASY: break;
      case CLIFF: energy = fmin(start, -(order.point + 1.0) / plan.count); break;
      case STUCK: error = order.step == nurse_Step_full && order.action != nurse_Action_aids_off; break;
      case BROKEN: error = NAN; break;
      case RUNAWAY: energy = start - 0.01 * age, error = age; break;
    }

    nurse_Reply reply = report(scan, order.round, energy, error);
    if (reply.verdict == nurse_Verdict_accepted) saved[order.point] = energy;
  }

  Tally tally = {.rounds = nurse_Scan_rounds_granted(scan)};
  for (int i = 0; i < plan.count; i++) {
    nurse_Status status = nurse_Scan_outcome(scan, i).value.status;
    tally.failed += status.kind == nurse_Status_failed;
    tally.on_lowest += status.kind == nurse_Status_accepted && status.accepted.energy == -1.0;
  }

  if (tally.failed == 0) tally.agreed = count_pairs(scan, plan.count, nurse_Agreement_agreed);
  EXPECT(clock() < deadline);
  nurse_drop_Scan(scan);
  return tally;
}

// This takes a small part of a second, unless the search goes back over finished points, or a change
// of the budgets visits every point or puts them all back on the agenda.
static void test_easy_sweep(Budgeting budgeting) {
  for (int i = 0; i < MOST_POINTS; i++) kinds[i] = EASY;
  Tally tally = run((Plan){.count = MOST_POINTS, .point_budget = 200, .sweep_back = true,
                           .budgeting = budgeting, .seconds = 5});
  EXPECT(tally.rounds == 2 * MOST_POINTS && tally.agreed == MOST_POINTS - 1);
}

static void test_runaways_beside_a_failed_stretch(void) {
  for (int i = 0; i < 8000; i++) kinds[i] = i < 4000 ? BROKEN : i % 4 == 1 ? RUNAWAY : EASY;
  kinds[7999] = CLIFF;
  Tally tally = run((Plan){.count = 8000, .point_budget = 200, .seconds = 10});
  EXPECT(tally.rounds == 265999 && tally.failed == 5000 && tally.on_lowest == 3000);
}

static void test_scattered_points_with_no_rounds_left(void) {
  for (int i = 0; i < 80000; i++) kinds[i] = i % 10 == 5 ? BROKEN : EASY;
  kinds[79999] = CLIFF;
  Tally tally = run((Plan){.count = 80000, .point_budget = 10, .seconds = 10});
  EXPECT(tally.rounds == 223999 && tally.failed == 8000 && tally.on_lowest == 72000);
}

// Returns one of the choices, in the same sequence on every machine.
static int draw(int choices) {
  static uint64_t state = 1;
  state = state * 6364136223846793005u + 1442695040888963407u;
  return (state >> 33) % choices;
}

// However its troubled points lie, and whether or not they have rounds left, a scan is quick.
static void test_drawn_scans(void) {
  for (int scan = 0; scan < 24; scan++) {
    for (int i = 0; i < MOST_POINTS; i++) kinds[i] = EASY;

    // There are up to 16,000 of them, half in one stretch and half scattered.
    int length = draw(3) * 4000, from = draw(3) * (MOST_POINTS - length) / 2;
    Kind in_stretch = STUCK + draw(3), scattered = STUCK + draw(3);
    for (int i = from; i < from + length; i++) kinds[i] = in_stretch;
    for (int left = draw(3) * 4000; left > 0; left--) kinds[draw(MOST_POINTS)] = scattered;
    for (int cliffs = draw(4); cliffs > 0; cliffs--) kinds[MOST_POINTS / cliffs - 1] = CLIFF;

    Plan plan = {.count = MOST_POINTS, .seconds = 5};
    plan.point_budget = (int[]){2, 10, 40}[draw(3)];
    plan.sweep_back = draw(2);
    plan.budgeting = draw(3) == 0 ? WAVERING : STEADY;
    EXPECT(run(plan).failed <= 16000);
  }
}

int main(void) {
  test_easy_sweep(STEADY);
  test_easy_sweep(RATIONED);
  test_drawn_scans();
  test_runaways_beside_a_failed_stretch();
  test_scattered_points_with_no_rounds_left();
  puts("The large scans were quick enough.");
}
