#!/usr/bin/env python3
# Serves demo/ as README.md does, and checks that the built program prints the reports shown there.
import functools
import http.server
import os
import pathlib
import subprocess
import threading

project = pathlib.Path(__file__).resolve().parent.parent
handler = functools.partial(http.server.SimpleHTTPRequestHandler, directory=project / "demo")
server = http.server.ThreadingHTTPServer(("127.0.0.1", int(os.environ["PORT"])), handler)
threading.Thread(target=server.serve_forever, daemon=True).start()

url = f"http://127.0.0.1:{server.server_port}"
settings = {**os.environ, "FEED_URL": f"{url}/feed", "PACKAGES_URL": f"{url}/packages"}


def run(*arguments):
    command = [os.environ["PROGRAM"], "--today", "2027-01-08", *arguments]
    return subprocess.run(command, env=settings, capture_output=True, text=True, timeout=60)


old = run("--release", "lts-11")
assert old.returncode == 1, old
assert f"```text\n{old.stdout}```" in (project / "README.md").read_text(), old.stdout

decided = run("--release", "lts-11", "--decisions", str(project / "demo" / "decisions.json"))
assert decided.returncode == 1, decided
assert f"```text\n{decided.stdout}```" in (project / "README.md").read_text(), decided.stdout

new = run("--release", "lts-12")
assert new.returncode == 0, new
assert run().stdout == f"{old.stdout}\n{new.stdout}"

server.shutdown()
server.server_close()
down = run()
assert (down.returncode, down.stdout) == (3, ""), down
