#!/usr/bin/env python3
"""Tries 10,000 fixes on a whole intranet, which should take at most twice as long as its audit."""
import json
import os
import subprocess
import time
from concurrent.futures import ThreadPoolExecutor

from sample_site import SITE, page

PAGES = 2_000


def fix(text, path, label, **more):
    return {"text": text, "to": SITE + path, "label": label, **more}


def save(name, rows):
    with open(name, "w") as file:
        file.writelines(json.dumps(row) + "\n" for row in rows)


def timed(args):
    start = time.monotonic()
    run = subprocess.run([os.environ["PROGRAM"], *args], capture_output=True, text=True)
    assert (run.returncode, run.stderr) == (1, ""), (run.returncode, run.stderr)
    return run.stdout.splitlines(), time.monotonic() - start


save("site", (page(f"{n}/") for n in range(PAGES)))

refused = [fix("Team 0", "/teams/0", "Team 1")]
one_page = [fix("Team 2", "/teams/2", "Payroll", page=f"{SITE}/{n}/") for n in range(PAGES)]
alternatives = [fix("More", "/news", f"News {n}") for n in range(9_999 - PAGES)]
save("fixes", refused + one_page + alternatives)

# They run side by side, so that whatever else the machine is doing slows them both.
with ThreadPoolExecutor() as pool:
    (_, alone), (report, with_fixes) = pool.map(timed, [["site"], ["--fixes", "fixes", "site"]])

assert report[:2] == [
    "Tried 10,000 fixes: 9,999 accepted, 1 refused, 0 unused. Conflicts go from 4,000 to 2,000.",
    '  Line 1, "Team 1": refused. It reaches 2,000 links on 2,000 pages, and clashes on 2,000 pages:',
], report[:2]
assert report[2 : 2 + PAGES] == [
    f'    On {SITE}/{n}/ it sounds like link 2, "Team 1"' for n in range(PAGES)
]
blank = report.index("")
assert report[blank - 1 : blank + 2] == [
    '  Line 10000, "News 7998": accepted. It reaches 2,000 links on 2,000 pages, and helps 2,000 pages.',
    "",
    "Checked 200,000 links on 2,000 pages. Found 2,000 conflicts on 2,000 pages.",
], report[blank - 1 : blank + 2]
print(f"{alone:.1f} s alone, and {with_fixes:.1f} s with the fixes")
assert with_fixes <= 2 * alone
