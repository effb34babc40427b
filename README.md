# Rehearsing With Missing Voices

A rehearsal relay for a group poem. SPEC.md says what it's for.
