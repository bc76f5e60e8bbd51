# Reviews

## 2027-01-07, at 4bb2220
Five small bugs, all in reading wordings, headings and addresses. None is in `--fixes` or `--section`, and nothing crashed.

Tried on the built program: 6,000 random sites with fixes and sections, which all matched a model written for this review; 180,000 links of random punctuation and odd addresses; about 170 chosen pairs of addresses, wordings and headings; files that were empty, cut short, doubled, linked, or had a BOM, CR LF or UTF-16; a full disk; the report piped back in; a 100 MB href; and a million links on one page, or one to a line. There was no browser or screen reader to compare with.

### Bugs, worst first
Each input is a whole extract.

**1. A cut drops the "A" from a name, if punctuation follows it.**

    {"url":"https://i.example/hr/","links":[{"text":"Details","href":"a","headings":["Vaccination against hepatitis A: how to book"]},{"text":"Details","href":"b","headings":["Screening against hepatitis B: how to book"]}]}

- Right: "Details: Vaccination against hepatitis A". NOTES.md cuts between filler words or punctuation, and this "A" is part of a name. The program keeps it in "Vaccination against hepatitis A for all staff".
- Seen: "Details: Vaccination against hepatitis", beside "Details: Screening against hepatitis B". "Building A:" and "car park A," lose their letter too.

**2. A drive letter after `file://` becomes a host.**

    {"url":"https://i.example/hr/","links":[{"text":"Form","href":"file://S:/hr/form.doc","headings":["Leave"]},{"text":"Form","href":"file:///S:/hr/form.doc","headings":["Pay"]}]}

- Right: no conflict, and exit 0. By the URL Standard both open `file:///S:/hr/form.doc`, so rule 1 applies.
- Seen: a conflict and exit 1, with the first link said to lead to `file://s/hr/form.doc`. A fix whose `to` is `file:///S:/hr/form.doc` doesn't reach that link.

**3. A whole number runs into its fraction, so a conflict is missed.**

    {"url":"https://i.example/hr/","links":[{"text":"Book 1½ days","href":"a","headings":[]},{"text":"Book 1 1/2 days","href":"b","headings":[]}]}

- Right: a conflict, by rule 2. Both say one and a half, and the program agrees that "½" sounds like "1/2".
- Seen: "Found no conflicts", and exit 0. "1½ days" differs from "1 ½ days" too, but conflicts with "11/2 days".

**4. A decimal point with no digit before it isn't heard.**

    {"url":"https://i.example/hr/","links":[{"text":".5 FTE","href":"a","headings":[]},{"text":"5 FTE","href":"b","headings":[]}]}

- Right: no conflict, since NOTES.md says that decimal points are heard.
- Seen: a conflict and exit 1, with both links left for a person.

**5. A label keeps half of a pair of spaced quotes or brackets.**

    {"url":"https://i.example/hr/","links":[{"text":"Détails","href":"a","headings":["Politique « Congés »"]},{"text":"Détails","href":"b","headings":["« Paie » annuelle"]}]}

- Right: both quotes or neither, as for "«Paie»". French puts those spaces in.
- Seen: "Détails: Politique « Congés" and "Détails: Paie » annuelle". Likewise "[ Draft ] Pay" gives "Draft ] Pay". It isn't heard, but it would show on the page.

### For the owner to decide
These follow the rules as written, or the rules are silent, but they could hurt a user.
1. **A cut can turn a band into one of its ends.** "Fees for staff aged 18 – 25 years in London" gives "Details: staff aged 18". "Fees for staff from 18 to 25 years old" gives "25 years old", and "Pay for staff with 5 or more years" gives "more years". That's the harm that keeping comparison signs was meant to stop, and Limits doesn't name it.
2. **Fixes in different files aren't checked against each other.** Take a page with "More" to /a and "Info" to /b, and a file for each that rewords it to "Pay". Each run accepts its fix and exits with 0, though together they make a conflict. `--fixes one --fixes two` doesn't help: it tries only the last file, with no warning. A second `--section` replaces the first too.
3. **A misspelled `page` widens a fix to the whole site.** With `"Page":…`, the field is skipped as unknown, and the fix is accepted for every page.
4. **An empty extract looks clean.** It gives "Checked 0 links on 0 pages. Found no conflicts." and exit 0, as after a crawl that failed. An empty section gives exit 2.
5. **A section can be wider or narrower than it looks.** `--section https://i.example/#/it` reports on the whole host. `https://i.example/hr/` leaves out `/hr;jsessionid=1` and the `http:` pages under /hr, and can then exit with 0.
6. **A label can describe both links.** With one link under "Forms" and another under "Forms" > "Tax", the first gets "Details: Forms".
7. **Some spellings of one address conflict.** `mailto:a@x,b@x` conflicts with `mailto:a@x, b@x`, and `mailto:a@x.y` with `mailto: a@x.y`. So does a phone number with a copy that has invisible direction marks. The other way round, `#/files/a%2Fb` and `#/files/a/b` count as one place, and `#/search?team=R%26D` is printed as `#/search?team=R&D`.
8. **More signs are lost than Limits shows.** "< GBP 500", "> US$900", "< .5 FTE" and "≦ 5 years" each lose theirs in a label. A tick or a cross goes too, so "✗ Eligible contractors" gives "Details: Eligible contractors".
9. **A million links can cost more than README.md says.** With every one in a conflict, under three headings, they took 103 s and 1.2 GB, against "half a minute and 500 MB".

The gaps that earlier tickets accepted are still as Limits gives them: "< five years" gives "five years"; "Chemicals to avoid in the wet lab" gives "wet lab"; a heading with "mustn´t" is cut; "phase two" is proposed beside "Phase 2 for staff"; a link goes to a person though a longer label is free; links with `href="#"` aren't reported; `/#/hr` and `/#/it` are one page; and 5,000 contested alternatives took 3.2 times as long as the audit, on 200,000 links.
