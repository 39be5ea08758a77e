zlib (1.3.1-1) stable; urgency=high

  * New upstream release.

 -- Ann Example <ann@example.org>  Mon, 02 Nov 2026 10:00:00 +0000
