// A toy molecule that stands in for the lab's mathematics: one electron shared between two atoms,
// in a solvent. Its whole answer is one number, the charge, from -1 (all on one atom) to 1.
//
// At short bonds the charge repels itself, so plain refinement sloshes it from atom to atom. At long
// ones the solvent holds it where it is, so there are two solutions, and a scan that comes from one
// side clings to the higher one until that vanishes.
#ifndef MOLECULE_H
#define MOLECULE_H

#include <math.h>

typedef struct {
  double energy;
  double error;
} Round;

static double hopping(double length) { return 0.1 * exp(-0.3 * (length - 1.0)); }
static double bias(double length) { return 0.06 * (2.6 - length); }
static double repulsion(double length) { return 1.1 * exp(-1.5 * (length - 1.0)) - 0.17; }

static double energy_of(double length, double charge) {
  double bond = 0.2 * pow(1.0 - exp(-1.5 * (length - 1.4)), 2);
  return bond - hopping(length) * sqrt(1.0 - charge * charge) + bias(length) * charge +
         repulsion(length) * charge * charge / 2.0;
}

static const double FRESH_GUESS = 0.0;

// Runs one round, which moves the charge by `fraction` of the change that's proposed.
static Round refine(double length, double *charge, double fraction) {
  double field = bias(length) + repulsion(length) * *charge;
  double change = -field / hypot(field, hopping(length)) - *charge;
  Round round = {.energy = energy_of(length, *charge), .error = fabs(change)};
  *charge += fraction * change;
  return round;
}

#endif
