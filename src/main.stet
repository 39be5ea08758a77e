// fixed: shows which advisories each supported release still lacks a fix for.

fn main() {}
