# Shoe repair tickets

An HTTP service that tracks a shoe repair shop's work. SPEC.md describes it.
