# Links Heard Out of Context

People who use screen readers often hear a page's links as a bare list, where six called "Details" are useless. `links-heard` finds the links that sound alike but lead to different places, proposes distinct labels from their headings, and ranks the problems that pages share by how many pages one fix would help. It can also try your own rewordings on the whole site, before anyone makes them, and give each department its own part of the report.

## Running it
Building needs Python 3.11 or later and a C compiler. Keep the folder out/ together, since the Python that resolves addresses is in it.

    stet release -o out/links-heard
    out/links-heard examples/intranet.jsonl

With no file, it reads standard input. It exits with 0 if there are no conflicts, 1 if there are some or a fix is refused, 2 for bad input, 3 if the report couldn't be written, and 141 if its reader closed the pipe. It fetches nothing. A million links on 10,000 pages take about half a minute and 500 MB.

The extract has one line of JSON for each page:

    {"url":"https://intranet.example/hr/","links":[{"text":"More","href":"/news","headings":["Latest","News"]}]}

| Field | What it holds |
|-|-|
| `url` | The page's absolute address |
| `base` | Optional: the page's `<base href>` |
| `text` | What a screen reader says for the link, so its `aria-label` or alt text if that applies |
| `href` | The link's address, as the page has it |
| `headings` | The headings that the link is under, outermost first, or `[]` |

This is part of the example's report:

    Shared problems, by how many pages one fix would help
      1. 2 pages: "More", which leads to the page https://intranet.example/news
        Proposed on all of them: "More: News"

    Page https://intranet.example/hr/
      "Details" leads to 2 places:
        the page https://intranet.example/hr/parental
          link 1, "Details", under "Leave" > "How to apply for parental leave"
            Proposed label: "Details: parental leave"
        #sick within the same page
          link 2, "details »", under "Leave" > "Sick leave"
            Proposed label: "details: Sick leave"
      "Download" leads to 2 places:
        the page https://intranet.example/hr/claim.pdf
          link 3, "Download", under "Forms"
            Needs a person: its headings don't set it apart.

NOTES.md says what counts as the same place and the same sound, and how labels are chosen.

## Trying your own fixes
A change to a template reaches pages that the report never listed, where even a proposed label can make a new conflict. So try it first:

    out/links-heard --fixes examples/fixes.jsonl examples/intranet.jsonl

The file has one line of JSON for each fix:

    {"text":"More","to":"https://intranet.example/news","label":"All news"}
    {"text":"Download","to":"https://intranet.example/hr/claim.pdf","label":"Details","page":"https://intranet.example/hr/"}
    {"text":"Skip","to":"#main","label":"Skip to content"}

| Field | What it holds |
|-|-|
| `text` | What the link sounds like today, or `""` for an icon |
| `to` | Where it leads: an absolute address, or a bare `#fragment` for that jump on every page |
| `label` | The new wording, which needs a spoken word |
| `page` | Optional: the one page to change |

A fix is refused if, on any page that it reaches, its label sounds like a link to another place, either as that's worded today or as any other fix would word it. The report opens with the verdicts:

    Tried 3 fixes: 1 accepted, 1 refused, 1 unused. Conflicts go from 4 to 2.
      Line 1, "All news": accepted. It reaches 2 links on 2 pages, and helps 2 pages.
      Line 2, "Details": refused. It reaches 1 link on 1 page, and clashes on 1 page:
        On https://intranet.example/hr/ it sounds like link 1, "Details"
      Line 3, "Skip to content": unused. It reaches no link.

The usual report follows, for the site with the accepted fixes made. The accepted fixes and its proposals can be adopted in any order. Ten thousand fixes usually add a fifth or less to the time for a million links.

## Reporting on one section
To send a department its own part, give the address that its pages are under:

    out/links-heard --section https://intranet.example/it examples/intranet.jsonl

The report names the section, and its totals, shared problems and conflicts cover only the pages there:

    Section https://intranet.example/it/
    Checked 4 links on 1 page. Found 1 conflict on 1 page.
    Proposed 2 labels, and left 0 links for a person.

That section has `/it`, `/it?p=2` and `/it/kit/laptops`, but not `/it-old/`, `/IT/`, or a page with another scheme, host or port. Conflicts on other pages don't give exit 1, but a bad line anywhere stops the run. An address that isn't a page's absolute address, that has a query, or that has no page in the extract gives exit 2 and no report.

With `--fixes` too, "Conflicts go from 3 to 1" counts the section's conflicts. Each fix is still judged and counted on the whole site, so a clash on another department's page refuses it, and gives exit 1. To change just one page, give the fix a `page`.

## What's proved, and what isn't
The proofs start once the input has been read, and stop before the report is printed. They take as given where each link leads, which words and comparison signs a text has, how it sounds, and which pages are in a section. So a mistake in one of those can still give a wrong report.

Proved of conflicts and labels:
- A link gets a label or goes to a person exactly if it sounds like a link to another place on its page. So links to the same place never conflict with each other, and no conflict is missed.
- A proposed label doesn't sound like a link to another place on its page, as that's worded today or as it's proposed. So you can adopt some of a page's proposals and leave the rest.
- A proposed label has only words from its link and that link's headings, spelled as they are there. Comparison signs count as words.
- A proposed label keeps every word and comparison sign of its link's wording. If it has a word that could only have come from a heading with such a sign, it keeps all of that heading's words and comparison signs too.
- The step that shortens headings leaves one whole if it finds a negation, a band, a minus sign or a comparison sign there.
- Each link in a conflict is recorded once, with its number and its label or its reason for going to a person, under the right page, sound and place. Each conflict has at least two places, and the counts of links and pages checked are right.
- Shared problems are in order of how many pages they list, and each lists at least two.

Proved of the fixes that are tried in one run:
- A fix is unused exactly if it reaches no link, and refused exactly if it clashes on a page that it reaches.
- An accepted label doesn't sound like a link to another place on any page that its fix reaches, whichever accepted fixes are made. Nor does a proposed label, on the pages that it's proposed on.
- A link gets the label of an accepted fix that reaches it, and is left as it is if none does. The promises about conflicts and labels then hold of the reworded site, so no conflict that's left is missed.

Fixes that are tried in separate runs aren't checked against each other. If two departments have their own, put them in one file.

Proved of a section:
- Every conflict on its pages is recorded, and none from another page. The counts of links and pages checked are the section's.
- It makes no difference to whether a fix is accepted, refused or unused.

These proofs are about runs that finish. They don't rule out a crash, as from running out of memory. Indexes and sums are checked at run time, and so is that Python gives one answer for each href.

Only tested, on examples and on generated inputs:
- Reading the extract and the fixes, and resolving addresses in Python, which decides what the same destination is. Generated addresses are respelled and changed in the ways that NOTES.md lists, and their paths are compared with a model of how a browser follows them.
- That the command passes the accepted fixes and the section on to the proved code.
- Finding the spoken words between a text's spaces, and deciding what sounds alike. Every emoji, compatibility character and digit is tried.
- Telling a comparison sign from decoration, and that a printed label has just the signs of its wording and headings, in order and as they're written. These are compared with a plain model.
- That a silent arrow changes no sound, and that a label drops all of one from the end of a wording or a heading.
- That a link gets a short label when its headings allow one, and goes to a person when they don't. This is compared with a plain model of the rules in NOTES.md.
- That a label begins with its link's wording and adds something to it, and the order of its words and how often each appears.
- Finding negations, with or without footnote marks, and that every proposed label has all the words of a heading with one, or doesn't use that heading.
- Finding bands and minus signs, and that a label has all of a heading with one, and keeps its wording's minus sign. These are compared with a plain model.
- That a capital "A" is cut as a "B" would be, wherever it counts as a name.
- The printed report, with its totals of conflicts, labels and links for a person, and the exit code. These are compared with a plain model. That printing a label keeps its words is tested too.
- That every shared problem is listed, which pages share it, the order of ties, and the label shown with its count of pages. These are compared with a plain model too.
- The printed verdicts on fixes, with their counts, the pages and the link or line that a refusal names, and the exit code. These are compared with a plain model, as are the proposals that are left.
- Reading a section's address, which pages are in it, and the section's numbers in "Conflicts go from 3 to 1". The last two are compared with plain models, and a section's report with the one that its pages would get alone.

## Limits
- Check by hand any links that only a script tells apart. Several with `href="#"` count as one place, and aren't reported.
- Pages whose addresses differ only after a `#`, such as `/#/hr` and `/#/it`, count as one page, so check those by hand too.
- A comparison sign is heard, and a label keeps it, as in "More: ≤ 5 years". Since "More >" is common, `<` and `>` only count as signs before a digit or a currency sign. That's a guess: "< five years" and "< -5 °C" still lose their sign, and a decorative one before a number, as in "< 2026 archive", is heard and kept. Other symbols, such as ≠ and ⩽, are silent.
- "=>" is a silent arrow, so "More =>" conflicts with "More". Before a digit or a currency sign it's heard and kept, since "=> 5 years" may mean "at least". That's a guess too: "=> five years" loses it, and "=> 2027 calendar" doesn't conflict with "2027 calendar". Nor does "<= Back" with "Back".
- A long heading is cut to a short phrase unless it has a comparison sign, a spaced minus sign, a band or a negation, such as "not", "nobody" or "mustn't". That rule can't catch every negative meaning: a cut can still drop a word such as "avoid" or "cancelled".
- A band, such as "18 – 25", "up to 2" or "5 or more", is guessed from a dash or a joining word by a number that has a digit. So a heading with "five or more" can still be cut to one end of its band.
- A capital "A" is kept as a name, as in "hepatitis A", unless it opens the heading or directly follows punctuation that a heading can be cut at, as in "Parking: A note for staff". So "A level results for staff in Leeds" and "Exams: A level results for staff" still lose theirs, and a heading in capitals can keep an article.
- A label keeps a minus sign (−) that has a space and a digit after it, as in "− 80 °C", and such a heading is never cut. But the sign isn't heard, so that wording conflicts with "80 °C". An opening hyphen or dash, as in "- 80 °C", is taken for a bullet and dropped.
- ´, \` and ′ aren't apostrophes, so a heading with "mustn´t" can be cut. So can one with "notᵃ", since only superscript digits count as footnote marks.
- A cut compares headings by their written words, so beside "Phase 2 for staff", "Guide to phase two for managers" is cut to "phase two", which describes both.
- At most three labels are tried for a link, and another link's unused one counts as taken, so a link can go to a person though a longer label is free. That's better than a label that's easy to confuse.
- Nothing checks that a label reads well, so read it before you adopt it.
- A proposal is checked only on the pages that it's proposed on. Before you put one in a template, try it with `--fixes`.
- Each label that fixes give to two different places is compared on every page that it reaches. So if thousands of those are alternatives for a link that's on every page, the run can take over twice as long as the audit: 5,000 of them took 1.6 times as long on 10,000 pages, and 3.6 times on 100,000.
