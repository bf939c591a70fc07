// Scans the toy molecule's bond length, and sweeps back. It prints each remedy as it's ordered, and
// then the curve.
#include <inttypes.h>
#include <stdio.h>

#include "molecule.h"
#include "nurse.h"

enum { POINTS = 31 };

static void print_remedy(nurse_Order order, nurse_Trend last_trend) {
  if (order.action == nurse_Action_begin || order.action == nurse_Action_carry_on) return;

  printf("round %4" PRId64 ", point %2" PRId64 ": ", order.round, order.point);
  if (order.action == nurse_Action_aids_off) {
    puts("checking with a full step");
  } else if (order.action == nurse_Action_smaller_steps) {
    // No other trend is followed by smaller steps.
    const char *trouble = last_trend == nurse_Trend_oscillating ? "oscillating" : "stalled";
    printf("%s, so taking steps of %g\n", trouble, nurse_Step_fraction(order.step));
  } else {
    printf("%s from ", order.action == nurse_Action_restart ? "restarting" : "second approach");
    if (order.start.kind == nurse_Start_fresh_guess) printf("a fresh guess");
    else printf("point %" PRId64, order.start.neighbor.point);
    if (order.step != nurse_Step_full) printf(", with steps of %g", nurse_Step_fraction(order.step));
    putchar('\n');
  }
}

// Marks the pair of this point and the next accepted one, unless they agree.
static void print_agreement(const nurse_Scan *scan, int point) {
  nurse_AgreementOrNone pair = nurse_Scan_agreement_after(scan, point);
  if (!pair.is_some) return;
  if (pair.value == nurse_Agreement_two_solutions) puts("       two solutions meet here");
  if (pair.value == nurse_Agreement_unchecked) puts("       this pair is unchecked");
}

// Prints the curve, and returns whether it's complete and smooth.
static bool print_curve(const nurse_Scan *scan, const double *lengths) {
  static const char *const reasons[] = {
      [nurse_Reason_no_remedy_left] = "no remedy was left",
      [nurse_Reason_point_budget_spent] = "its rounds ran out",
      [nurse_Reason_scan_budget_spent] = "the scan's rounds ran out",
      [nurse_Reason_too_slow] = "it was too slow, so larger budgets may help"};
  bool is_sound = true;
  puts("\npoint  length  rounds       energy");
  for (int point = 0; point < POINTS; point++) {
    nurse_Outcome outcome = nurse_Scan_outcome(scan, point).value;
    bool is_accepted = outcome.status.kind == nurse_Status_accepted;
    bool jumps = nurse_Scan_jumps_after(scan, point);
    printf("%5d  %6.2f  %6" PRId64 "  ", point, lengths[point], outcome.rounds);
    if (is_accepted) printf("%11.8f\n", outcome.status.accepted.energy);
    else printf("failed: %s\n", reasons[outcome.status.failed]);
    if (jumps) puts("       the curve still jumps here");
    print_agreement(scan, point);
    is_sound = is_sound && is_accepted && !jumps;
  }

  printf("%" PRId64 " rounds in all\n", nurse_Scan_rounds_granted(scan));
  return is_sound;
}

int main(void) {
  double lengths[POINTS];
  for (int point = 0; point < POINTS; point++) lengths[point] = 1.0 + 0.1 * point;

  nurse_Settings settings = {
      .tolerance = 1e-8, .jump_size = 0.002, .point_budget = 200, .scan_budget = 3000, .patience = 8,
      .sweep_back = true};
  nurse_ScanOrBadSetup made = nurse_Scan_new((nurse_F64Slice){lengths, POINTS}, &settings);
  if (made.kind == nurse_ScanOrBadSetup_failed) {
    fprintf(stderr, "The setup was refused (%d).\n", made.failed.kind);
    return 2;
  }

  nurse_Scan *scan = &made.ok;
  double saved[POINTS] = {0}, charge = FRESH_GUESS;
  nurse_Trend trend = nurse_Trend_progressing;
  for (nurse_OrderOrNone next; (next = nurse_Scan_order(scan)).is_some;) {
    nurse_Order order = next.value;
    print_remedy(order, trend);
    if (nurse_Action_loads_start(order.action)) {
      bool is_fresh = order.start.kind == nurse_Start_fresh_guess;
      charge = is_fresh ? FRESH_GUESS : saved[order.start.neighbor.point];
    }

    Round round = refine(lengths[order.point], &charge, nurse_Step_fraction(order.step));
    nurse_ReplyOrBadReport reply = nurse_Scan_report(scan, order.round, round.energy, round.error);
    if (reply.kind == nurse_ReplyOrBadReport_failed) {
      fprintf(stderr, "A report was refused (%d).\n", reply.failed);
      nurse_drop_Scan(scan);
      return 2;
    }

    if (reply.ok.verdict == nurse_Verdict_accepted) saved[order.point] = charge;
    trend = reply.ok.trend;
  }

  bool is_sound = print_curve(scan, lengths);
  nurse_drop_Scan(scan);
  return is_sound ? 0 : 1;
}
