zlib (1.2.11-4) stable; urgency=high

  * Complete the fix for DEMO-2026-2 with long-comment.patch.

 -- Ann Example <ann@example.org>  Tue, 06 Oct 2026 10:00:00 +0000

zlib (1.2.11-3) stable; urgency=high

  * Rename the package from libz.
  * Partly fix DEMO-2026-2 with long-name.patch.

 -- Ann Example <ann@example.org>  Sat, 20 Jun 2026 10:00:00 +0000
