# mergecopies
Rebuilds a message from several damaged copies. SPEC.md says what it's to do, and NOTES.md has the rules that it keeps.
