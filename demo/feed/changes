{"latest": 7, "changes": [
  {"sequence": 1, "id": "DEMO-2026-1", "date": "2026-03-02", "advisory": {
    "summary": "Overflow in inflate",
    "affected": [{"project": "zlib", "introduced": "1.2", "fixed": "1.3", "commits": ["1eb7682"]}]}},
  {"sequence": 2, "id": "DEMO-2026-2", "date": "2026-06-15", "advisory": {
    "summary": "Crash on a long file name",
    "affected": [{"project": "zlib", "introduced": "1.2.11", "last_affected": "1.2.13"}]}},
  {"sequence": 3, "id": "DEMO-2026-3", "date": "2026-08-01", "advisory": {
    "summary": "Scripts run in previews",
    "affected": [{"project": "viewer", "fixed": "5.0"}]}},
  {"sequence": 4, "id": "DEMO-2026-4", "date": "2026-09-09", "advisory": {
    "affected": [{"project": "viewer"}]}},
  {"sequence": 5, "id": "DEMO-2026-2", "date": "2026-10-01", "advisory": {
    "summary": "Crash on a long file name",
    "affected": [{"project": "zlib", "introduced": "1.2.11", "last_affected": "1.2.13",
      "commits": ["5c44459", "eff308a"]}]}},
  {"sequence": 6, "id": "DEMO-2026-4", "date": "2026-10-20", "withdrawn": "a duplicate of DEMO-2026-3"},
  {"sequence": 7, "id": "DEMO-2026-5", "date": "2026-12-24", "advisory": {
    "summary": "Header injection",
    "affected": [{"project": "mailer", "fixed": "2.4"}]}}
]}
