# Stubborn Calculation Nurse
A library for C programs that watches a chain of molecular calculations converge. SPEC.md says what it's for.
