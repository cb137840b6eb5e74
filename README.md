# celfind

Finds where painted drawings reappear in animation frames. SPEC.md has the brief.
