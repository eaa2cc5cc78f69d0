# Backup Window Runner
An overnight backup command. SPEC.md says what it's for, and example/plan.json shows a plan.
