# survive

Shows what a spacecraft can still do as its computers fail. SPEC.md has the brief.
