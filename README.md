# Waivers That Lean Together

A risk committee's HTTP service for temporary policy exceptions. SPEC.md has the brief.
