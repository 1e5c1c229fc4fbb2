# Side Talk

An HTTP service where several companies discuss a contract in one thread, with private asides woven
in. SPEC.md has the brief, and NOTES.md has the rules.
