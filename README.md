# buddy

A binary buddy allocator for a sampling keyboard's fixed sound memory. SPEC.md describes it, and NOTES.md lists its rules.
