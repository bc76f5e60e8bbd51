# Reviews

## 2027-01-07, at 4bb2220
Five small bugs, all in reading wordings, headings and addresses. None is in `--fixes` or `--section`, and nothing crashed.

Tried on the built program: 6,000 random sites with fixes and sections, which all matched a model written for this review; 180,000 links of random punctuation and odd addresses; about 170 chosen pairs of addresses, wordings and headings; files that were empty, cut short, doubled, linked, or had a BOM, CR LF or UTF-16; a full disk; the report piped back in; a 100 MB href; and a million links on one page, or one to a line. There was no browser or screen reader to compare with.

### Bugs, worst first
Each input is a whole extract.

**1. A cut drops the "A" from a name, if punctuation follows it.**

    {"url":"https://i.example/hr/","links":[{"text":"Details","href":"a","headings":["Vaccination against hepatitis A: how to book"]},{"text":"Details","href":"b","headings":["Screening against hepatitis B: how to book"]}]}

- Right: "Details: Vaccination against hepatitis A". NOTES.md cuts between filler words or punctuation, and this "A" is part of a name. The program keeps it in "Vaccination against hepatitis A for all staff".
- Seen: "Details: Vaccination against hepatitis", beside "Details: Screening against hepatitis B". "Building A:" and "car park A," lose their letter too.

**2. A drive letter after `file://` becomes a host.**

    {"url":"https://i.example/hr/","links":[{"text":"Form","href":"file://S:/hr/form.doc","headings":["Leave"]},{"text":"Form","href":"file:///S:/hr/form.doc","headings":["Pay"]}]}

- Right: no conflict, and exit 0. By the URL Standard both open `file:///S:/hr/form.doc`, so rule 1 applies.
- Seen: a conflict and exit 1, with the first link said to lead to `file://s/hr/form.doc`. A fix whose `to` is `file:///S:/hr/form.doc` doesn't reach that link.

**3. A whole number runs into its fraction, so a conflict is missed.**

    {"url":"https://i.example/hr/","links":[{"text":"Book 1½ days","href":"a","headings":[]},{"text":"Book 1 1/2 days","href":"b","headings":[]}]}

- Right: a conflict, by rule 2. Both say one and a half, and the program agrees that "½" sounds like "1/2".
- Seen: "Found no conflicts", and exit 0. "1½ days" differs from "1 ½ days" too, but conflicts with "11/2 days".

**4. A decimal point with no digit before it isn't heard.**

    {"url":"https://i.example/hr/","links":[{"text":".5 FTE","href":"a","headings":[]},{"text":"5 FTE","href":"b","headings":[]}]}

- Right: no conflict, since NOTES.md says that decimal points are heard.
- Seen: a conflict and exit 1, with both links left for a person.

**5. A label keeps half of a pair of spaced quotes or brackets.**

    {"url":"https://i.example/hr/","links":[{"text":"Détails","href":"a","headings":["Politique « Congés »"]},{"text":"Détails","href":"b","headings":["« Paie » annuelle"]}]}

- Right: both quotes or neither, as for "«Paie»". French puts those spaces in.
- Seen: "Détails: Politique « Congés" and "Détails: Paie » annuelle". Likewise "[ Draft ] Pay" gives "Draft ] Pay". It isn't heard, but it would show on the page.

### For the owner to decide
These follow the rules as written, or the rules are silent, but they could hurt a user.
1. **A cut can turn a band into one of its ends.** "Fees for staff aged 18 – 25 years in London" gives "Details: staff aged 18". "Fees for staff from 18 to 25 years old" gives "25 years old", and "Pay for staff with 5 or more years" gives "more years". That's the harm that keeping comparison signs was meant to stop, and Limits doesn't name it.
2. **Fixes in different files aren't checked against each other.** Take a page with "More" to /a and "Info" to /b, and a file for each that rewords it to "Pay". Each run accepts its fix and exits with 0, though together they make a conflict. `--fixes one --fixes two` doesn't help: it tries only the last file, with no warning. A second `--section` replaces the first too.
3. **A misspelled `page` widens a fix to the whole site.** With `"Page":…`, the field is skipped as unknown, and the fix is accepted for every page.
4. **An empty extract looks clean.** It gives "Checked 0 links on 0 pages. Found no conflicts." and exit 0, as after a crawl that failed. An empty section gives exit 2.
5. **A section can be wider or narrower than it looks.** `--section https://i.example/#/it` reports on the whole host. `https://i.example/hr/` leaves out `/hr;jsessionid=1` and the `http:` pages under /hr, and can then exit with 0.
6. **A label can describe both links.** With one link under "Forms" and another under "Forms" > "Tax", the first gets "Details: Forms".
7. **Some spellings of one address conflict.** `mailto:a@x,b@x` conflicts with `mailto:a@x, b@x`, and `mailto:a@x.y` with `mailto: a@x.y`. So does a phone number with a copy that has invisible direction marks. The other way round, `#/files/a%2Fb` and `#/files/a/b` count as one place, and `#/search?team=R%26D` is printed as `#/search?team=R&D`.
8. **More signs are lost than Limits shows.** "< GBP 500", "> US$900", "< .5 FTE" and "≦ 5 years" each lose theirs in a label. A tick or a cross goes too, so "✗ Eligible contractors" gives "Details: Eligible contractors".
9. **A million links can cost more than README.md says.** With every one in a conflict, under three headings, they took 103 s and 1.2 GB, against "half a minute and 500 MB".

The gaps that earlier tickets accepted are still as Limits gives them: "< five years" gives "five years"; "Chemicals to avoid in the wet lab" gives "wet lab"; a heading with "mustn´t" is cut; "phase two" is proposed beside "Phase 2 for staff"; a link goes to a person though a longer label is free; links with `href="#"` aren't reported; `/#/hr` and `/#/it` are one page; and 5,000 contested alternatives took 3.2 times as long as the audit, on 200,000 links.

## 2027-01-07, at 763d475
Eight more small bugs, again in reading wordings, headings and addresses. The code is the same as in the review above, so its findings still stand. No input crashed the program.

Tried on the built program, where that review didn't look:
- 60,000 random hrefs and about 110 chosen ones, against Node 20's URL parser, which follows the URL Standard. It confirms bug 2 above.
- About 200 chosen wordings and headings, with footnotes, quotes, ASCII arrows and other languages.
- Adopting 11,218 proposals on 8,000 random pages, both in the extract and by `--fixes`. None made a conflict or was refused.
- Pasting 19,733 printed addresses into fixes. Only those of bug 7 missed their link.
- Twenty shapes of large input, each at two sizes. Only repeated fixes were slow (gap 5).
- Odd JSON and arguments; the released program moved, linked, without its Python, and among stray Python files; 16 runs at once; a pipe that stalled for two minutes; and its Python killed during a run. Each gave its report, or a message and no report.

There was still no browser or screen reader to compare with.

### Bugs, worst first
Each input is a whole extract.

**1. A footnote mark hides a negation, so a label says the opposite of its heading.**

    {"url":"https://i.example/hr/","links":[{"text":"Details","href":"a","headings":["Do not¹ attempt to reset tripped fire alarms"]},{"text":"Details","href":"b","headings":["Parking"]}]}

- Right: the whole heading, by rule 7, as it is with "not*".
- Seen: "Details: reset tripped fire alarms".

**2. An arrow made with "=" is heard, so a conflict is missed, and a label keeps half of it.**

    {"url":"https://i.example/hr/","links":[{"text":"More =>","href":"a","headings":["Pay"]},{"text":"More","href":"b","headings":["Tax"]}]}

- Right: a conflict, as with "More ->". NOTES.md says that arrows aren't heard, and the ticket on signs calls a `>` after `=` part of an arrow.
- Seen: "Found no conflicts", and exit 0. "<= Back" differs from "Back" too. If both links are "More =>", the first gets "More =: Pay", which is wrong even if the owner wants the "=" heard. Likewise "More->" gives "More-: Pay".

**3. Case is heard in Turkish, so a conflict is missed.**

    {"url":"https://i.example/hr/","links":[{"text":"İLETİŞİM","href":"a","headings":[]},{"text":"İletişim","href":"b","headings":[]}]}

- Right: a conflict. It's one word, "Contact", in two cases. NOTES.md says that case isn't heard, and doesn't limit that to English.
- Seen: "Found no conflicts", and exit 0. So too for "AYRINTILAR" and "Ayrıntılar", which mean "Details".

**4. An apostrophe joins two numbers, so a conflict is missed.**

    {"url":"https://i.example/hr/","links":[{"text":"Q1'26 results","href":"a","headings":[]},{"text":"Q1 '26 results","href":"b","headings":[]}]}

- Right: a conflict. They differ only by a space, and both have the numbers 1 and 26.
- Seen: "Found no conflicts", and exit 0. "Q1'26 results" conflicts with "Q126 results" instead. A footnote mark joins too: "Band 5¹" conflicts with "Band 51".

**5. A cut breaks a name that's in single quotes, or that starts with "A".**

    {"url":"https://i.example/hr/","links":[{"text":"Details","href":"a","headings":["Guide to the ‘Cycle to Work scheme’ for staff"]},{"text":"Details","href":"b","headings":["Guide to A level results for staff"]}]}

- Right: the first heading whole, as it is with double quotes, and "Details: A level results".
- Seen: "Details: Work scheme’" and "Details: level results". Straight single quotes, „ “ and { } are split too, and "Pay <draft>" gives "Pay <draft". These are like bugs 1 and 5 above, but need no punctuation after the "A" and no spaces inside the quotes.

**6. On a page that's on a drive, a link from the root loses the drive.**

    {"url":"file:///S:/hr/index.html","links":[{"text":"Form","href":"form.doc","headings":[]},{"text":"Form","href":"/hr/form.doc","headings":[]}]}

- Right: no conflict, by rule 1. Node resolves both to `file:///S:/hr/form.doc`.
- Seen: a conflict and exit 1, with the second link said to lead to `file:///hr/form.doc`. Too many `..` lose the drive too, and `file://localhost/S:/a` conflicts with `file:///S:/a`.

**7. An action with a run of spaces is printed as another address, so a fix copied from the report misses it.**

    {"url":"https://i.example/hr/","links":[{"text":"Open","href":"javascript:show(1,  2)","headings":[]},{"text":"Open","href":"b","headings":[]}]}

- Right: the address that the report prints reaches that link, when it's given as a fix's `to`.
- Seen: "the action javascript:show(1, 2)", with one space. The fix `{"text":"Open","to":"javascript:show(1, 2)","label":"Open chart"}` is "unused. It reaches no link."

**8. A Hebrew host name that ends in a digit stops the run.**

    {"url":"https://שלום1.example/","links":[]}

- Right: a report on one page. Node reads the address as `https://xn--1-9hcuf1d.example/`.
- Seen: exit 2, and `"url": must be a page's absolute address`. As an href, it's called invalid.

### For the owner to decide
1. **A warning in another language is cut to its opposite.** "Nicht erlaubt: Aufzug im Brandfall benutzen" (not allowed: using the lift in a fire) gives "Details: Aufzug im Brandfall benutzen". NOTES.md says that negations are English only, but README.md doesn't. In English, "Staff shouldnt attempt to prop open fire doors" gives "prop open fire doors", though "dont" and "cant" count.
2. **A label can be just the page's title.** With one link under "HR" > "Forms" and another under "HR" > "Pay" > "Forms", the first gets "Details: HR". NOTES.md can be read as sending it to a person, since the other has all of its headings in the same order. "Pay" > "Pay" beside "Pay" gives "Details: Pay". These widen gap 6 above.
3. **A minus sign and a grade's mark are silent.** "-20 °C" conflicts with "20 °C", and "Grade A*" and "Grade A-" with "Grade A". The heading "− 80 °C freezers" gives "Details: 80 °C freezers".
4. **More spellings of one address conflict.** `smb://srv/HR Forms` conflicts with `smb://srv/HR%20Forms`, and `https:///i.example/a`, which is called invalid, with `/a`. Node finds each pair equal. The Windows spellings `S:\hr\a.doc` and `file://///srv/hr/a.doc` conflict with `file:///S:/hr/a.doc` and `file://srv/hr/a.doc`, though Node keeps those apart too.
5. **Repeated fixes can be slow in a way that Limits doesn't name.** Take 100,000 pages of ten links, each with "More" and "Staff news" to /news, and 10,000 copies of a fix that rewords that "More" to "Staff news". No label goes to two places, but the run took 165 s, against 31 s for the audit. The ticket allowed twice as long. With the label "All news" it took 28 s.
6. **One page's `<base href="about:blank">` stops the whole run,** with exit 2 and no report, though the extract gives it just as the page has it.
