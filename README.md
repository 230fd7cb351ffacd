# What Needs Restarting

Tells which running processes need a restart after an upgrade. SPEC.md describes it.
