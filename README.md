# derivcheck

A Stet package that checks hand-written derivatives. SPEC.md describes it.
