# The Morning School Runs
Plans a foster family's school runs across two cars. SPEC.md has the brief.
