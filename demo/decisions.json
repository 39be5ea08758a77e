{"decisions": [
  {"id": "DEMO-2026-1", "release": "lts-11", "package": "viewer", "version": "4.2-1",
    "bundle": {"project": "zlib", "version": "1.2.8", "path": "deps/zlib"},
    "verdict": "not affected", "by": "Ann", "date": "2026-03-10", "reason": "We don't build its inflate."},
  {"id": "DEMO-2026-3", "release": "lts-11", "package": "viewer", "version": "4.2-3",
    "verdict": "deferred", "until": "2027-03-31", "by": "Ben", "date": "2026-08-20", "reason": "Previews are off by default."},
  {"id": "DEMO-2026-5", "release": "lts-11", "package": "mailer", "version": "2.1-1",
    "verdict": "fixed", "patches": ["headers.patch"], "by": "Ann", "date": "2027-01-04", "reason": "It's upstream's patch."},
  {"id": "DEMO-2026-4", "release": "lts-11", "package": "viewer", "version": "4.2-3",
    "verdict": "deferred", "by": "Ben", "date": "2026-09-10", "reason": "There's no fix yet."}
]}
