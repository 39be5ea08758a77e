viewer (4.2-3) stable; urgency=high

  * Drop no-scripts.patch, which broke printing.

 -- Ann Example <ann@example.org>  Wed, 19 Aug 2026 10:00:00 +0000

viewer (4.2-2) stable; urgency=high

  * Fix DEMO-2026-3 with no-scripts.patch.

 -- Ann Example <ann@example.org>  Tue, 04 Aug 2026 10:00:00 +0000

viewer (4.2-1) stable; urgency=high

  * New upstream release.

 -- Ann Example <ann@example.org>  Mon, 01 Mar 2021 10:00:00 +0000
