# Fixed in Our Branch

Shows which advisories each supported release still lacks a fix for. SPEC.md has the brief.
