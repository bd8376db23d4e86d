# wrong-branch

A command that compares a wiring map with meters' outage records, and lists the homes that must be
connected somewhere other than where they're drawn. SPEC.md has the brief.
