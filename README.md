# chunker

A library for C programs that cuts a backup stream at places chosen by its content. SPEC.md says
what it is for, and NOTES.md has the rules that it keeps.
