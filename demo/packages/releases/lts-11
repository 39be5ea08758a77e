{"packages": [
  {"name": "zlib", "version": "1.2.11-4",
    "earlier_logs": [{"name": "libz", "version": "1.2.11-2"}],
    "patches": [
      {"name": "inflate-bounds.patch", "commits": ["1eb7682"]},
      {"name": "long-name.patch", "commits": ["5c44459"]},
      {"name": "long-comment.patch", "commits": ["eff308a"]}]},
  {"name": "viewer", "version": "4.2-3",
    "bundles": [{"project": "zlib", "version": "1.2.8", "path": "deps/zlib"}]},
  {"name": "mailer", "version": "2.1-1"}
]}
