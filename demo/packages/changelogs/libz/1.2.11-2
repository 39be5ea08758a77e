libz (1.2.11-2) stable; urgency=high

  * Fix DEMO-2026-1: check the window's size (inflate-bounds.patch).

 -- Ann Example <ann@example.org>  Thu, 05 Mar 2026 10:00:00 +0000

libz (1.2.11-1) stable; urgency=high

  * New upstream release.

 -- Ann Example <ann@example.org>  Mon, 01 Feb 2021 10:00:00 +0000
