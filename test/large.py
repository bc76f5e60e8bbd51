#!/usr/bin/env python3
"""Runs the built program on a whole intranet, and on pages with very many or very large links."""
import json
import os
import subprocess

from sample_site import link, page


def audit(pages, *args, timeout=None):
    extract = "".join(json.dumps(line) + "\n" for line in pages)
    run = subprocess.run(
        [os.environ["PROGRAM"], *args], input=extract, capture_output=True, text=True, timeout=timeout
    )
    assert (run.returncode, run.stderr) == (1, ""), (run.returncode, run.stderr)
    return run.stdout.splitlines()


report = audit(page(f"offices/{n}/") for n in range(2_000))
assert report[:6] == [
    "Checked 200,000 links on 2,000 pages. Found 4,000 conflicts on 2,000 pages.",
    "Proposed 24,000 labels, and left 0 links for a person.",
    "",
    "Shared problems, by how many pages one fix would help",
    '  1. 2,000 pages: "More", which leads to the page https://i.test/news',
    '    Proposed on all of them: "More: News"',
], report[:6]

offices = (page(f"offices/{n % 20}/{n}") for n in range(2_000))
report = audit(offices, "--section", "https://i.test/offices/1")
assert report[:2] == [
    "Section https://i.test/offices/1/",
    "Checked 10,000 links on 100 pages. Found 200 conflicts on 100 pages.",
], report[:2]
listed = [line for line in report if line.startswith("Page ")]
assert listed == [f"Page https://i.test/offices/1/{n}" for n in range(1, 2_000, 20)], listed

archive = [link("Details", f"{n}", f"Box {n // 200}", f"File {n % 200}") for n in range(50_000)]
labels = {line.strip() for line in audit([page("archive/", archive)]) if "Proposed label" in line}
assert labels == {f'Proposed label: "Details: Box {n // 200}, File {n % 200}"' for n in range(50_000)}

pasted = "".join(chr(0x4E00 + n % 20_000) for n in range(100_000))
report = audit([page("odd/", [link("Go", f"//{pasted}", "Far"), link("Go", "near")])], timeout=20)
assert "        Needs a person: its address isn't valid." in report

starts = ["//", "//a:", "//[", "//a@", "/", "?", "#", "mailto:", "mailto:?cc=", "tel:", "data:"]
for filling in [pasted] + [piece * 100_000 for piece in ["a", "é.", "%C3%9F", "/..", "/", "&"]]:
    links = [link("Go", start + filling, filling) for start in starts] + [link(filling, "a")]
    assert audit([page("odd/", links)], timeout=20)[0].startswith("Checked 12 links")

for piece in ["<", "< ", "<= ", "≤", "<5", "> 5 ", "•", " ", "\u200e ", "<\u200e"]:
    band = f"Pay < {piece * 100_000} > 5 years"
    report = audit([page("odd/", [link("Go", "a", band), link("Go", "b", "Leave")])], timeout=20)
    shown = " ".join(band.replace("\u200e", "").split())
    assert f'        Proposed label: "Go: {shown}"' in report, piece

# Each heading has very many pieces that a band, a minus sign, an A or an arrow could be read into.
for piece in ["=", "=>", "=> ", "->", "=\u200e", "\u200e ", "− ", "- ", "¹", "A "]:
    cold = f"− 80 x{piece * 100_000}x in the wet lab"
    long = f"Parental leave for x{piece * 100_000}x (for staff) of the ({piece * 100_000})"
    links = [link("Go" + "==>" * 100_000, "a", cold), link("Go", "b", long)]
    report = audit([page("odd/", links)], timeout=20)
    shown = " ".join(cold.replace("\u200e", "").split())
    assert f'        Proposed label: "Go: {shown}"' in report, piece
    assert '        Proposed label: "Go: Parental leave"' in report, piece
