// Tests the library through its C interface.
#include <math.h>
#include <stdio.h>
#include <stdlib.h>

#include "nurse.h"

#define EXPECT(condition)                                         \
  do {                                                            \
    if (!(condition)) {                                           \
      printf("%s:%d: failed: %s\n", __FILE__, __LINE__, #condition); \
      exit(1);                                                    \
    }                                                             \
  } while (0)

static const nurse_Settings usual = {
    .tolerance = 1e-8, .jump_size = 0.01, .point_budget = 200, .scan_budget = 10000, .patience = 8};

static nurse_Scan new_scan(const double *positions, size_t count, const nurse_Settings *settings) {
  nurse_ScanOrBadSetup made = nurse_Scan_new((nurse_F64Slice){positions, count}, settings);
  EXPECT(made.kind == nurse_ScanOrBadSetup_ok);
  return made.ok;
}

static nurse_Reply report(nurse_Scan *scan, int64_t round, double energy, double error) {
  nurse_ReplyOrBadReport reply = nurse_Scan_report(scan, round, energy, error);
  EXPECT(reply.kind == nurse_ReplyOrBadReport_ok);
  return reply.ok;
}

static void test_one_point(void) {
  nurse_Scan scan = new_scan((double[]){1.0}, 1, &usual);
  nurse_OrderOrNone order = nurse_Scan_order(&scan);
  EXPECT(order.is_some && order.value.round == 1 && order.value.point == 0);
  EXPECT(nurse_Action_loads_start(order.value.action));
  EXPECT(order.value.start.kind == nurse_Start_fresh_guess);
  EXPECT(nurse_Step_fraction(order.value.step) == 1.0);
  EXPECT(report(&scan, 1, -1.0, 0.1).verdict == nurse_Verdict_working);
  EXPECT(report(&scan, 2, -1.25, 1e-9).verdict == nurse_Verdict_accepted);
  EXPECT(!nurse_Scan_order(&scan).is_some);

  nurse_Outcome outcome = nurse_Scan_outcome(&scan, 0).value;
  EXPECT(outcome.status.kind == nurse_Status_accepted);
  EXPECT(outcome.status.accepted.energy == -1.25 && outcome.rounds == 2);
  nurse_drop_Scan(&scan);
}

// A caller's slip has to come back as a value, since an abort would lose hours of work.
static void test_mistakes(void) {
  nurse_F64Slice repeated = {(double[]){1.0, 1.0}, 2};
  nurse_ScanOrBadSetup made = nurse_Scan_new(repeated, &(nurse_Settings){0});
  EXPECT(made.kind == nurse_ScanOrBadSetup_failed && made.failed.kind == nurse_BadSetup_tolerance);
  made = nurse_Scan_new(repeated, &usual);
  EXPECT(made.kind == nurse_ScanOrBadSetup_failed && made.failed.kind == nurse_BadSetup_position);
  EXPECT(made.failed.position == 1);

  nurse_Scan scan = new_scan((double[]){1.0}, 1, &usual);
  nurse_ReplyOrBadReport reply = nurse_Scan_report(&scan, INT64_MIN, 0.0, 0.0);
  EXPECT(reply.kind == nurse_ReplyOrBadReport_failed && reply.failed == nurse_BadReport_wrong_round);
  EXPECT(!nurse_Scan_outcome(&scan, -1).is_some && !nurse_Scan_outcome(&scan, INT64_MAX).is_some);
  EXPECT(report(&scan, 1, NAN, 0.0).trend == nurse_Trend_broken);
  nurse_drop_Scan(&scan);

  scan = new_scan(NULL, 0, &usual);
  EXPECT(!nurse_Scan_order(&scan).is_some);
  nurse_drop_Scan(&scan);
}

int main(void) {
  test_one_point();
  test_mistakes();
  puts("The C tests passed.");
}
