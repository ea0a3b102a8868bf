# diskloss

Counts the combinations of disk failures that lose data. SPEC.md has the brief.
