{"packages": [{"name": "zlib", "version": "1.3.1-1"}]}
