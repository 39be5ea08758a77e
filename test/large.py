#!/usr/bin/env python3
# Runs the built program on a distribution of real size: 40,000 packages, 2,000 of them with ten
# advisories each, and a kernel with 10,000 advisories and as many uploads and patches. One
# more package names 5,000 advisories in the sub-items of a single item, and renames the patches
# that revert 500 of them ten times over. Another has 10,000 advisories whose patches are only named
# for them. A second run has a decision about every advisory.
import http.server
import json
import os
import subprocess
import threading
import time
import urllib.parse

documents, changes, packages = {}, [], []
expected = {"open": set(), "fixed": set(), "unknown": set(), "not affected": set()}
decisions, decided = [], {"open": set(), "deferred": set(), "fixed": set(), "not affected": set()}


def entry(name, number, items):
    bullets = "".join(f"  * {item}\n" for item in items)
    signature = " -- Ann <ann@example.org>  Fri, 01 May 2026 10:00:00 +0000"
    return f"{name} (1.2-{number}) stable; urgency=high\n\n{bullets}\n{signature}\n\n"


def decide(advisory, name, number, verdict, status, **more):
    upload = {"release": "lts", "package": name, "version": f"1.2-{number}"}
    signed = {"by": "Ann", "date": "2026-07-01", "reason": "I read the source."}
    decisions.append({"id": advisory, "verdict": verdict, **upload, **signed, **more})
    decided[status].add(advisory)


# Every advisory gets a fix. Then one fix in five is dropped, and another is lost unnoticed.
def add_package(name, advisory_count):
    entries, patches, drops = [], [], []
    for index in range(advisory_count):
        sequence = len(changes) + 1
        advisory, patch, commit = f"CVE-2026-{sequence}", f"{sequence}.patch", f"{sequence:07x}"
        affected = [{"project": name, "introduced": "1.0", "fixed": "1.3", "commits": [commit]}]
        changes.append(
            {"sequence": sequence, "id": advisory, "date": "2026-01-01", "advisory": {"affected": affected}}
        )
        other_work = ["Update the translations and the manual for the new options."] * 5
        entries.append(entry(name, index + 1, [f"Fix {advisory} with {patch}.", *other_work]))
        expected["open" if index % 5 < 2 else "fixed"].add(advisory)
        if index % 5 == 0:
            drops.append(f"Drop {patch}.")
            decide(advisory, name, index + 1, "deferred", "deferred")
        elif index % 5 == 1:
            decide(advisory, name, index + 1, "not affected", "not affected")
        else:
            decide(advisory, name, index + 1, "fixed", "fixed", patches=[patch])
            patches.append({"name": patch, "commits": [commit]})

    entries.append(entry(name, advisory_count + 1, drops))
    version = f"1.2-{advisory_count + 1}"
    packages.append({"name": name, "version": version, "patches": patches})
    if advisory_count:
        documents[f"/changelogs/{name}/{version}"] = "".join(reversed(entries))


# Upstream has fixed every advisory. One in ten is reverted by a patch, and another may have been.
def add_stable_update(name, advisory_count):
    lines, undoing = ["New upstream stable update:"], []
    for index in range(advisory_count):
        sequence = len(changes) + 1
        advisory, patch = f"CVE-2026-{sequence}", f"undo-{sequence}.patch"
        affected = [{"project": name, "fixed": "1.2"}]
        changes.append(
            {"sequence": sequence, "id": advisory, "date": "2026-01-01", "advisory": {"affected": affected}}
        )
        decide(advisory, name, 1, "not affected", "open" if index % 10 == 0 else "not affected")
        if index % 10 == 0:
            lines.append(f"Revert the fix for {advisory} with 1-{patch}.")
            undoing.append(patch)
            expected["open"].add(advisory)
        elif index % 10 == 1:
            lines.append(f'Revert "net: add a fast path" ({advisory})')
            expected["unknown"].add(advisory)
        else:
            lines += [f"net: check the length ({advisory})", 'Revert "usb: add a quirk"']
            expected["not affected"].add(advisory)

    entries = [entry(name, 1, ["\n    - ".join(lines)])]
    for number in range(2, 12):
        renames = [f"Rename {number - 1}-{patch} to {number}-{patch}." for patch in undoing]
        entries.append(entry(name, number, renames))

    patches = [{"name": f"11-{patch}"} for patch in undoing]
    packages.append({"name": name, "version": "1.2-11", "patches": patches})
    documents[f"/changelogs/{name}/1.2-11"] = "".join(reversed(entries))


# Every advisory has two patches, which the log spells out. One fix in ten drops its second, another
# loses it unnoticed, and one in 1,000 is reverted.
def add_named_patches(name, advisory_count):
    entries, patches = [], []
    for index in range(advisory_count):
        sequence = len(changes) + 1
        advisory, commit = f"CVE-2026-{sequence}", f"{sequence:07x}"
        first, second = (f"bugfix/all/{advisory}-{part}-check-the-size.patch" for part in (1, 2))
        affected = [{"project": name, "fixed": "1.3", "commits": [commit]}]
        changes.append(
            {"sequence": sequence, "id": advisory, "date": "2026-01-01", "advisory": {"affected": affected}}
        )
        link = f"https://example.org/{commit}.patch"
        items = [f"{advisory}: check the size.", f"Add {first} and {second}, from {link}"]
        patches.append({"name": first, "commits": [commit]})
        if index % 5 == 0:
            if index % 10 == 0:
                items.append(f"Drop {second}.")
            expected["unknown"].add(advisory)
            decide(advisory, name, index + 1, "deferred", "deferred")
        elif index % 1000 == 1:
            items.append(f"Add undo-{sequence}.patch, reverting {first}.")
            patches.append({"name": f"undo-{sequence}.patch"})
            expected["unknown"].add(advisory)
            decide(advisory, name, index + 1, "fixed", "open", patches=[first])
        else:
            patches.append({"name": second})
            expected["fixed"].add(advisory)
            decide(advisory, name, index + 1, "deferred", "fixed")

        entries.append(entry(name, index + 1, items))

    version = f"1.2-{advisory_count}"
    packages.append({"name": name, "version": version, "patches": patches})
    documents[f"/changelogs/{name}/{version}"] = "".join(reversed(entries))


add_package("kernel", 10_000)
add_named_patches("named", 10_000)
add_stable_update("stable", 5_000)
for number in range(1, 39_998):
    add_package(f"package{number}", 10 if number <= 2_000 else 0)

documents["/distribution"] = json.dumps({"releases": [{"name": "lts"}]})
documents["/releases/lts"] = json.dumps({"packages": packages})
for after in range(0, len(changes), 500):
    page = {"latest": len(changes), "changes": changes[after : after + 500]}
    documents[f"/changes?after={after}"] = json.dumps(page)


class Handler(http.server.BaseHTTPRequestHandler):
    protocol_version = "HTTP/1.1"
    disable_nagle_algorithm = True

    def do_GET(self):
        body = documents[urllib.parse.unquote(self.path)].encode()
        self.send_response(200)
        self.send_header("Content-Length", str(len(body)))
        self.end_headers()
        self.wfile.write(body)

    def log_message(self, *_):
        pass


http.server.ThreadingHTTPServer.request_queue_size = 64
server = http.server.ThreadingHTTPServer(("127.0.0.1", int(os.environ["PORT"])), Handler)
threading.Thread(target=server.serve_forever, daemon=True).start()

url = f"http://127.0.0.1:{server.server_port}"
settings = {**os.environ, "FEED_URL": url, "PACKAGES_URL": url}


def check(arguments, wanted):
    start = time.monotonic()
    command = [os.environ["PROGRAM"], *arguments]
    run = subprocess.run(command, env=settings, capture_output=True, text=True, timeout=120)
    print(f"{len(changes)} advisories took {time.monotonic() - start:.1f} s with {arguments}")
    assert run.returncode == 1, run.stderr

    reported = {}
    for line in run.stdout.splitlines():
        indent = len(line) - len(line.lstrip())
        if indent == 2:
            section = reported.setdefault(line.strip(), [])
        elif indent == 4:
            section.append(line.strip().split(",")[0])

    assert {status: sorted(ids) for status, ids in reported.items()} == {
        status: sorted(ids) for status, ids in wanted.items()
    }, run.stdout.splitlines()[0]


check([], expected)
with open("decisions.json", "w") as file:
    json.dump({"decisions": decisions}, file)
check(["--decisions", "decisions.json"], decided)
