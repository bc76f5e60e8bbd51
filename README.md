# Links Heard Out of Context

People who use screen readers often hear a page's links as a bare list, where six called "Details" are useless. `links-heard` helps an accessibility office to find and mend those links on an intranet.

You give it an *extract*, which lists each page's links with their wording and headings. It finds each *conflict*, which is a group of links on one page that sound alike but lead to different places. It proposes a distinct label for each of those links from its own headings, or else leaves the link for a person. It also ranks the problems that pages share by how many pages one fix would help. It fetches nothing, and changes no page.

## Running it
To build it, you need Stet, Python 3.11 or later and a C compiler. Keep the folder out/ together, since the Python that resolves addresses is in it.

    stet release -o out/links-heard

This example audits one page that has three links called "Details":

    echo '{"url":"https://intranet.example/hr/","links":[
      {"text":"Details","href":"parental","headings":["How to apply for parental leave"]},
      {"text":"details »","href":"#sick","headings":["Sick leave"]},
      {"text":"Details","href":"claim.pdf","headings":[]}]}' | tr -d '\n' | out/links-heard

The `tr` puts the page on one line, as an extract must have it. This is the whole report:

    Checked 3 links on 1 page. Found 1 conflict on 1 page.
    Proposed 2 labels, and left 1 link for a person.

    Page https://intranet.example/hr/
      "Details" leads to 3 places:
        the page https://intranet.example/hr/parental
          link 1, "Details", under "How to apply for parental leave"
            Proposed label: "Details: parental leave"
        #sick within the same page
          link 2, "details »", under "Sick leave"
            Proposed label: "details: Sick leave"
        the page https://intranet.example/hr/claim.pdf
          link 3, "Details", under no heading
            Needs a person: its headings don't set it apart.

To audit a whole site, put one line of JSON for each page in a file, and name the file:

    out/links-heard examples/intranet.jsonl

| Field | What it holds |
|-|-|
| `url` | The page's absolute address |
| `base` | Optional: the page's `<base href>` |
| `links` | The page's links, each with the three fields below |
| `text` | What a screen reader says for the link, so its `aria-label` or alt text if that applies |
| `href` | The link's address, as the page has it |
| `headings` | The headings that the link is under, outermost first, or `[]` |

If a link is in a conflict on two or more pages, as a menu's or a footer's may be, the report lists it before the pages. That file's report has two such problems:

    Shared problems, by how many pages one fix would help
      1. 2 pages: "More", which leads to the page https://intranet.example/news
        Proposed on all of them: "More: News"
      2. 2 pages: "More", which leads to the page https://intranet.example/jobs
        Proposed on all of them: "More: Jobs"

The program exits with 0 if there are no conflicts, 1 if there are some or a fix is refused, 2 for bad input, 3 if the report couldn't be written, and 141 if its reader closed the pipe.

Read each label before you adopt it, since some can mislead, as [Limits](#limits) shows. NOTES.md says what counts as the same place and the same sound, and how labels are chosen.

## Trying your own fixes
A change to a template reaches pages that the report never listed, where even a proposed label can make a new conflict. So try it first:

    out/links-heard --fixes examples/fixes.jsonl examples/intranet.jsonl

The file has one line of JSON for each fix:

    {"text":"More","to":"https://intranet.example/news","label":"All news"}
    {"text":"Download","to":"https://intranet.example/hr/claim.pdf","label":"Details","page":"https://intranet.example/hr/"}
    {"text":"Skip","to":"#main","label":"Skip to content"}

| Field | What it holds |
|-|-|
| `text` | What the link sounds like today, or `""` for an icon |
| `to` | Where it leads: an absolute address, or a bare `#fragment` for that jump on every page |
| `label` | The new wording, which needs a spoken word |
| `page` | Optional: the one page to change |

A fix is refused if, on any page that it reaches, its label sounds like a link to another place, either as that's worded today or as any other fix would word it. The report opens with the verdicts:

    Tried 3 fixes: 1 accepted, 1 refused, 1 unused. Conflicts go from 4 to 2.
      Line 1, "All news": accepted. It reaches 2 links on 2 pages, and helps 2 pages.
      Line 2, "Details": refused. It reaches 1 link on 1 page, and clashes on 1 page:
        On https://intranet.example/hr/ it sounds like link 1, "Details"
      Line 3, "Skip to content": unused. It reaches no link.

The usual report follows, for the site with the accepted fixes made. The accepted fixes and its proposals can be adopted in any order.

## Reporting on one section
To send a department its own part, give the address that its pages are under:

    out/links-heard --section https://intranet.example/it examples/intranet.jsonl

The report names the section, and its totals, shared problems and conflicts cover only the pages there:

    Section https://intranet.example/it/
    Checked 4 links on 1 page. Found 1 conflict on 1 page.
    Proposed 2 labels, and left 0 links for a person.

That section has `/it`, `/it?p=2` and `/it/kit/laptops`, but not `/it-old/`, `/IT/`, or a page with another scheme, host or port. Conflicts on other pages don't give exit 1, but a bad line anywhere stops the run. An address that isn't a page's absolute address, that has a query, or that has no page in the extract gives exit 2 and no report.

With `--fixes` too, "Conflicts go from 3 to 1" counts the section's conflicts. Each fix is still judged and counted on the whole site, so a clash on another department's page refuses it, and gives exit 1. To change just one page, give the fix a `page`.

## What's proved, and what's only tested
A proof covers every input, and a test covers examples and generated inputs. Many tests compare the program with a *model*, which is a slow, plain version of the rules.

The proofs start once the input has been read, and stop before the report is printed. They take as given where each link leads, which words and comparison signs a text has, how it sounds, and which pages are in a section. So a mistake in one of those can still give a wrong report. They're also about runs that finish, and don't rule out a crash, as from running out of memory. Indexes and sums are checked at run time, and so is that Python gives one answer for each href.

### Which links conflict
It's proved that a link gets a label or goes to a person exactly if it sounds like a link to another place on its page. So links to the same place never conflict with each other, and no conflict is missed.

Which links lead to the same place is only tested. That covers reading the extract, and resolving its addresses in Python. Generated addresses are respelled and changed in the ways that NOTES.md lists, and their paths are compared with a model of how a browser follows them.

What sounds alike is only tested too. That covers finding a text's spoken words, telling a comparison sign from decoration, and that a silent arrow changes no sound. Every emoji, compatibility character and digit is tried, and signs are compared with a model.

### Whether a label is distinct
It's proved that a proposed label doesn't sound like a link to another place on its page, as that's worded today or as it's proposed. So you can adopt some of a page's proposals and leave the rest.

It's only tested, against a model, that a link gets a short label when its headings allow one, and goes to a person when they don't.

### What a label says
It's proved that a label has only words from its link and that link's headings, spelled as they are there, and that it keeps every word of the link's wording. Comparison signs count as words. If it has a word that could only have come from a heading with such a sign, it keeps all of that heading's words too. It's also proved that the step which shortens headings leaves one whole if it finds a negation, a band such as "18 – 25", a minus sign or a comparison sign there.

The rest is only tested:
- Negations, bands and minus signs are found, and a label has all of a heading with one, or doesn't use that heading. Footnote marks are tried with negations, and the other two are compared with a model.
- A label begins with its link's wording and adds something to it, and has its words in the right order and the right number of times.
- A printed label keeps its words, and its wording's minus sign. It has just the comparison signs of its wording and headings, in order and as they're written. The signs are compared with models.
- A label drops all of a silent arrow from the end of a wording or a heading, and a capital "A" is cut as a "B" would be, wherever it counts as a name.

### What the report lists
It's proved that each link in a conflict is recorded once, with its number and its label or its reason for going to a person, under the right page, sound and place. Each conflict has at least two places, and the counts of links and pages checked are right. Shared problems are in order of how many pages they list, and each lists at least two.

The printed report, its other totals and the exit code are only tested, against a model. So is that every shared problem is listed, with the right pages, the right label and count, and ties in the right order.

### Whether a fix can be made
These are proved of the fixes that are tried in one run:
- A fix is unused exactly if it reaches no link, and refused exactly if it clashes on a page that it reaches.
- An accepted label doesn't sound like a link to another place on any page that its fix reaches, whichever accepted fixes are made. Nor does a proposed label, on the pages that it's proposed on.
- A link gets the label of an accepted fix that reaches it, and is left as it is if none does. The promises above then hold of the reworded site, so no conflict that's left is missed.

Reading the fixes is only tested, and so is that the command passes the accepted ones on to the proved code. The printed verdicts, with their counts and what a refusal names, are compared with a model, as are the exit code and the proposals that are left.

### What a section's report covers
It's proved that every conflict on a section's pages is recorded, and none from another page, and that the counts of links and pages checked are the section's. A section makes no difference to whether a fix is accepted, refused or unused.

Reading a section's address is only tested, and so is that the command passes it on to the proved code. Which pages are in it, and its numbers in "Conflicts go from 3 to 1", are compared with models. Its report is compared with the one that its pages would get alone.

## Limits
- Check by hand any links that only a script tells apart. Several with `href="#"` count as one place, and aren't reported.
- Pages whose addresses differ only after a `#`, such as `/#/hr` and `/#/it`, count as one page, so check those by hand too.
- A comparison sign is heard, and a label keeps it, as in "More: ≤ 5 years". Since "More >" is common, `<` and `>` only count as signs before a digit or a currency sign. That's a guess: "< five years" and "< -5 °C" still lose their sign, and a decorative one before a number, as in "< 2026 archive", is heard and kept. Other symbols, such as ≠ and ⩽, are silent.
- "=>" is a silent arrow, so "More =>" conflicts with "More". Before a digit or a currency sign it's heard and kept, since "=> 5 years" may mean "at least". That's a guess too: "=> five years" loses it, and "=> 2027 calendar" doesn't conflict with "2027 calendar". Nor does "<= Back" with "Back".
- A long heading is cut to a short phrase unless it has a comparison sign, a spaced minus sign, a band or a negation, such as "not", "nobody" or "mustn't". That rule can't catch every negative meaning: a cut can still drop a word such as "avoid" or "cancelled".
- A band, such as "18 – 25", "up to 2" or "5 or more", is guessed from a dash or a joining word by a number that has a digit. So a heading with "five or more" can still be cut to one end of its band.
- A capital "A" is kept as a name, as in "hepatitis A", unless it opens the heading or directly follows punctuation that a heading can be cut at, as in "Parking: A note for staff". So "A level results for staff in Leeds" and "Exams: A level results for staff" still lose theirs, and a heading in capitals can keep an article.
- A label keeps a minus sign (−) that has a space and a digit after it, as in "− 80 °C", and such a heading is never cut. But the sign isn't heard, so that wording conflicts with "80 °C". An opening hyphen or dash, as in "- 80 °C", is taken for a bullet and dropped.
- ´, \` and ′ aren't apostrophes, so a heading with "mustn´t" can be cut. So can one with "notᵃ", since only superscript digits count as footnote marks.
- A cut compares headings by their written words, so beside "Phase 2 for staff", "Guide to phase two for managers" is cut to "phase two", which describes both.
- At most three labels are tried for a link, and another link's unused one counts as taken, so a link can go to a person though a longer label is free. That's better than a label that's easy to confuse.
- Nothing checks that a label reads well, so read it before you adopt it.
- A proposal is checked only on the pages that it's proposed on. Before you put one in a template, try it with `--fixes`.
- Each label that fixes give to two different places is compared on every page that it reaches. So if thousands of those are alternatives for a link that's on every page, the run can take over twice as long as the audit: 5,000 of them took 1.6 times as long on 10,000 pages, and 3.6 times on 100,000.
