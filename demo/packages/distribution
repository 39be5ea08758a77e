{
  "releases": [
    {"name": "lts-10", "supported_until": "2025-06-30"},
    {"name": "lts-11", "supported_until": "2028-06-30"},
    {"name": "lts-12"}
  ],
  "renames": [{"from": "libz", "to": "zlib"}]
}
