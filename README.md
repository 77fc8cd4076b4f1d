# floatcheck

Tests whether two floating-point formulas give identical bits. SPEC.md has the brief.
