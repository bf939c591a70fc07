// What the C tests share.
#include <stdio.h>
#include <stdlib.h>

#include "nurse.h"

// Ends a test program if the condition is false.
#define EXPECT(condition)                                            \
  do {                                                               \
    if (!(condition)) {                                              \
      printf("%s:%d: failed: %s\n", __FILE__, __LINE__, #condition); \
      exit(1);                                                       \
    }                                                                \
  } while (0)

// Returns how many pairs come out as `expected`, in a scan whose points have all been accepted.
static inline int count_pairs(const nurse_Scan *scan, int point_count, nurse_Agreement expected) {
  int found = 0;
  for (int i = -1; i <= point_count; i++) {
    nurse_AgreementOrNone pair = nurse_Scan_agreement_after(scan, i);
    EXPECT(pair.is_some == (0 <= i && i < point_count - 1));
    found += pair.is_some && pair.value == expected;
  }
  return found;
}

// Each of these makes a call that mustn't be refused.

static inline nurse_Scan new_scan(const double *positions, size_t count,
                                  const nurse_Settings *settings) {
  nurse_ScanOrBadSetup made = nurse_Scan_new((nurse_F64Slice){positions, count}, settings);
  EXPECT(made.kind == nurse_ScanOrBadSetup_ok);
  return made.ok;
}

static inline nurse_Reply report(nurse_Scan *scan, int64_t round, double energy, double error) {
  nurse_ReplyOrBadReport reply = nurse_Scan_report(scan, round, energy, error);
  EXPECT(reply.kind == nurse_ReplyOrBadReport_ok);
  return reply.ok;
}

static inline void set_budgets(nurse_Scan *scan, int64_t point_budget, int64_t scan_budget) {
  nurse_NothingOrBadBudgets set = nurse_Scan_set_budgets(scan, point_budget, scan_budget);
  EXPECT(set.kind == nurse_NothingOrBadBudgets_ok);
}
