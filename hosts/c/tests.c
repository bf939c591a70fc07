// Tests the library through its C interface. The tests of its speed are in large.c.
#include <math.h>
#include <stdio.h>
#include <stdlib.h>

#include "helpers.h"
#include "molecule.h"
#include "nurse.h"

static const nurse_Settings usual = {
    .tolerance = 1e-8, .jump_size = 0.01, .point_budget = 200, .scan_budget = 10000, .patience = 8};

static void test_one_point(void) {
  nurse_Scan scan = new_scan((double[]){1.0}, 1, &usual);
  nurse_OrderOrNone order = nurse_Scan_order(&scan);
  EXPECT(order.is_some && order.value.round == 1 && order.value.point == 0);
  EXPECT(nurse_Action_loads_start(order.value.action));
  EXPECT(order.value.start.kind == nurse_Start_fresh_guess);
  EXPECT(nurse_Step_fraction(order.value.step) == 1.0);
  EXPECT(report(&scan, 1, -1.0, 0.1).verdict == nurse_Verdict_working);
  EXPECT(report(&scan, 2, -1.25, 1e-9).verdict == nurse_Verdict_accepted);
  EXPECT(!nurse_Scan_order(&scan).is_some);

  nurse_Outcome outcome = nurse_Scan_outcome(&scan, 0).value;
  EXPECT(outcome.status.kind == nurse_Status_accepted);
  EXPECT(outcome.status.accepted.energy == -1.25 && outcome.rounds == 2);
  nurse_drop_Scan(&scan);
}

// A caller's slip has to come back as a value, since an abort would lose hours of work.
static void test_mistakes(void) {
  nurse_F64Slice repeated = {(double[]){1.0, 1.0}, 2};
  nurse_ScanOrBadSetup made = nurse_Scan_new(repeated, &(nurse_Settings){0});
  EXPECT(made.kind == nurse_ScanOrBadSetup_failed && made.failed.kind == nurse_BadSetup_tolerance);
  made = nurse_Scan_new(repeated, &usual);
  EXPECT(made.kind == nurse_ScanOrBadSetup_failed && made.failed.kind == nurse_BadSetup_position);
  EXPECT(made.failed.position == 1);

  nurse_Scan scan = new_scan((double[]){1.0}, 1, &usual);
  nurse_ReplyOrBadReport reply = nurse_Scan_report(&scan, INT64_MIN, 0.0, 0.0);
  EXPECT(reply.kind == nurse_ReplyOrBadReport_failed && reply.failed == nurse_BadReport_wrong_round);
  EXPECT(!nurse_Scan_outcome(&scan, -1).is_some && !nurse_Scan_outcome(&scan, INT64_MAX).is_some);
  EXPECT(report(&scan, 1, NAN, 0.0).trend == nurse_Trend_broken);
  nurse_drop_Scan(&scan);

  scan = new_scan(NULL, 0, &usual);
  EXPECT(!nurse_Scan_order(&scan).is_some);
  nurse_drop_Scan(&scan);
}

// A caller may have stored the reasons' numbers, so a new one has to come last.
static void test_reasons(void) {
  EXPECT(nurse_Reason_no_remedy_left == 0 && nurse_Reason_point_budget_spent == 1);
  EXPECT(nurse_Reason_scan_budget_spent == 2 && nurse_Reason_too_slow == 3);

  nurse_Scan scan = new_scan((double[]){1.0}, 1, &usual);
  for (int round = 1; round <= 40; round++) report(&scan, round, 0.0, pow(0.95, round));
  nurse_Status status = nurse_Scan_outcome(&scan, 0).value.status;
  EXPECT(status.kind == nurse_Status_failed && status.failed == nurse_Reason_too_slow);
  nurse_drop_Scan(&scan);
}

// Runs a scan of four points whose energy is always 0.
static void expect_level_pairs(const nurse_Settings *settings, int64_t rounds, nurse_Agreement pair) {
  nurse_Scan scan = new_scan((double[]){0.0, 1.0, 2.0, 3.0}, 4, settings);
  for (int64_t round = 1; round <= rounds; round++) report(&scan, round, 0.0, 0.0);
  EXPECT(!nurse_Scan_order(&scan).is_some && count_pairs(&scan, 4, pair) == 3);
  nurse_drop_Scan(&scan);
}

static void test_sweep(void) {
  // The usual settings leave `sweep_back` out.
  expect_level_pairs(&usual, 4, nurse_Agreement_unchecked);

  nurse_Settings settings = usual;
  settings.sweep_back = true;
  settings.scan_budget = INT64_MAX;
  expect_level_pairs(&settings, 8, nurse_Agreement_agreed);
}

static nurse_BadBudgets refusal(nurse_Scan *scan, int64_t point_budget, int64_t scan_budget) {
  nurse_NothingOrBadBudgets set = nurse_Scan_set_budgets(scan, point_budget, scan_budget);
  EXPECT(set.kind == nurse_NothingOrBadBudgets_failed);
  return set.failed;
}

static void test_budgets(void) {
  nurse_Scan scan = new_scan((double[]){0.0, 1.0, 2.0}, 3, &usual);
  EXPECT(refusal(&scan, INT64_MIN, 1) == nurse_BadBudgets_negative);
  EXPECT(refusal(&scan, 200, 0) == nurse_BadBudgets_below_rounds_granted);
  set_budgets(&scan, INT64_MAX, INT64_MAX);
  report(&scan, 1, 0.0, 0.0);

  // This is how a job that's short of time makes the waiting round its last.
  set_budgets(&scan, 200, nurse_Scan_rounds_granted(&scan));
  EXPECT(report(&scan, 2, 0.0, 0.0).verdict == nurse_Verdict_accepted);
  EXPECT(refusal(&scan, 200, 10000) == nurse_BadBudgets_scan_over);
  nurse_Status status = nurse_Scan_outcome(&scan, 2).value.status;
  EXPECT(status.kind == nurse_Status_failed && status.failed == nurse_Reason_scan_budget_spent);
  nurse_drop_Scan(&scan);
}

// Finds the toy molecule's lowest energy by trying charges, with no refinement at all.
static double lowest_energy(double length) {
  double lowest = INFINITY;
  for (int i = -1000; i <= 1000; i++) {
    lowest = fmin(lowest, energy_of(length, sin(i / 1000.0 * M_PI / 2.0)));
  }
  return lowest;
}

// Scans the toy molecule, and expects every point to end on its lowest energy. Of a long scan, it
// checks the energies of a sample.
static void expect_true_curve(int count, double from, double to, int64_t point_budget,
                              bool sweep_back) {
  double *lengths = malloc(count * sizeof(double)), *saved = malloc(count * sizeof(double));
  EXPECT(lengths && saved);
  for (int i = 0; i < count; i++) lengths[i] = from + (to - from) * i / (count - 1);

  nurse_Settings settings = usual;
  settings.jump_size = 0.002;
  settings.point_budget = point_budget;
  settings.sweep_back = sweep_back;
  settings.scan_budget = INT64_MAX;
  nurse_Scan scan = new_scan(lengths, count, &settings);
  double charge = FRESH_GUESS;
  for (nurse_OrderOrNone next; (next = nurse_Scan_order(&scan)).is_some;) {
    nurse_Order order = next.value;
    if (nurse_Action_loads_start(order.action)) {
      bool is_fresh = order.start.kind == nurse_Start_fresh_guess;
      charge = is_fresh ? FRESH_GUESS : saved[order.start.neighbor.point];
    }

    Round round = refine(lengths[order.point], &charge, nurse_Step_fraction(order.step));
    nurse_Reply reply = report(&scan, order.round, round.energy, round.error);
    if (reply.verdict == nurse_Verdict_accepted) saved[order.point] = charge;
  }

  for (int i = 0; i < count; i++) {
    nurse_Status status = nurse_Scan_outcome(&scan, i).value.status;
    EXPECT(status.kind == nurse_Status_accepted && !nurse_Scan_jumps_after(&scan, i));
    if (i % (count / 1000 + 1) != 0) continue;

    // The search is a little coarse, and a gain of under 1% of the jump size isn't taken. A falling
    // scan leaves the higher solution by a jump of only 0.0008, which is under the jump size.
    // Only the sweep mends that.
    bool is_under_small_jump = !sweep_back && from > to && 2.58 < lengths[i] && lengths[i] < 2.6;
    double allowed = is_under_small_jump ? 0.0008 : settings.jump_size / 100;
    double excess = status.accepted.energy - lowest_energy(lengths[i]);
    EXPECT(-1e-6 < excess && excess <= allowed);
  }

  nurse_drop_Scan(&scan);
  free(lengths);
  free(saved);
}

// Each grid meets the end of the higher solution at another distance, and the closer it comes, the
// slower the calculation there.
static void test_toy_molecule(void) {
  for (int count = 31; count <= 300; count++) {
    for (int sweep_back = 0; sweep_back <= 1; sweep_back++) {
      expect_true_curve(count, 1.0, 4.0, 1000, sweep_back);
      expect_true_curve(count, 4.0, 1.0, 1000, sweep_back);
    }
  }

  // With smaller steps ahead of a fresh guess, a point of this grid used to spend all its rounds.
  expect_true_curve(48, 1.0, 4.0, 200, false);
}

static void test_long_scan(void) {
  expect_true_curve(100000, 1.0, 4.0, 100000, false);
  expect_true_curve(100000, 1.0, 4.0, 100000, true);
}

int main(void) {
  test_one_point();
  test_mistakes();
  test_reasons();
  test_sweep();
  test_budgets();
  test_toy_molecule();
  test_long_scan();
  puts("The C tests passed.");
}
