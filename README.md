# Several Weak Links Together

A UDP relay that spreads one caller's traffic over several unreliable paths. See SPEC.md.
