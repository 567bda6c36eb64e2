# How Many Zebras

Overlap zebras until their stripes run together and a watching lion can no longer count the herd.
SPEC.md has the brief.
