# Links Heard Out of Context

People who use screen readers often hear a page's links as a bare list, where six called "Details" are useless. `links-heard` helps an accessibility office to find and mend those links on an intranet.

You give it an *extract*, which lists each page's links with their wording and headings. It finds each *conflict*, which is a group of links on one page that sound alike but lead to different places. It proposes a distinct label for each of those links from its own headings, or else leaves the link for a person. It also ranks the problems that pages share by how many pages one fix would help. It fetches nothing, and changes no page.

## Running it
To build it, you need Stet, Python 3.11 or later and a C compiler. Keep the folder out/ together, since the Python that resolves addresses is in it.

    stet release -o out/links-heard

This example audits one page that has three links called "Details":

    echo '{"url":"https://intranet.example/hr/","links":[
      {"text":"Details","href":"parental","headings":["How to apply for parental leave"]},
      {"text":"details »","href":"#sick","headings":["Sick leave"]},
      {"text":"Details","href":"claim.pdf","headings":[]}]}' | tr -d '\n' | out/links-heard

The `tr` puts the page on one line, as an extract must have it. This is the whole report:

    Checked 3 links on 1 page. Found 1 conflict on 1 page.
    Proposed 2 labels, and left 1 link for a person.

    Page https://intranet.example/hr/
      "Details" leads to 3 places:
        the page https://intranet.example/hr/parental
          link 1, "Details", under "How to apply for parental leave"
            Proposed label: "Details: parental leave"
        #sick within the same page
          link 2, "details »", under "Sick leave"
            Proposed label: "details: Sick leave"
        the page https://intranet.example/hr/claim.pdf
          link 3, "Details", under no heading
            Needs a person: its headings don't set it apart.

To audit a whole site, put one line of JSON for each page in a file, and name the file:

    out/links-heard examples/intranet.jsonl

| Field | What it holds |
|-|-|
| `url` | The page's absolute address |
| `base` | Optional: the page's `<base href>` |
| `links` | The page's links, each with the three fields below |
| `text` | What a screen reader says for the link, so its `aria-label` or alt text if that applies |
| `href` | The link's address, as the page has it |
| `headings` | The headings that the link is under, outermost first, or `[]` |

If a link is in a conflict on two or more pages, as a menu's or a footer's may be, the report lists it before the pages. That file's report has two such problems:

    Shared problems, by how many pages one fix would help
      1. 2 pages: "More", which leads to the page https://intranet.example/news
        Proposed on all of them: "More: News"
      2. 2 pages: "More", which leads to the page https://intranet.example/jobs
        Proposed on all of them: "More: Jobs"

The program exits with 0 if there are no conflicts, 1 if there are some or a fix is refused, 2 for bad input, 3 if the report couldn't be written, and 141 if its reader closed the pipe.

Read each label before you adopt it, since some can mislead, as [Limits](#limits) shows. NOTES.md says what counts as the same place and the same sound, and how labels are chosen.

## Trying your own fixes
A change to a template reaches pages that the report never listed, where even a proposed label can make a new conflict. So try it first:

    out/links-heard --fixes examples/fixes.jsonl examples/intranet.jsonl

The file has one line of JSON for each fix:

    {"text":"More","to":"https://intranet.example/news","label":"All news"}
    {"text":"Download","to":"https://intranet.example/hr/claim.pdf","label":"Details","page":"https://intranet.example/hr/"}
    {"text":"Skip","to":"#main","label":"Skip to content"}

| Field | What it holds |
|-|-|
| `text` | What the link sounds like today, or `""` for an icon |
| `to` | Where it leads: an absolute address, or a bare `#fragment` for that jump on every page |
| `label` | The new wording, which needs a spoken word |
| `page` | Optional: the one page to change |

A fix is refused if, on any page that it reaches, its label sounds like a link to another place, either as that's worded today or as any other fix would word it. The report opens with the verdicts:

    Tried 3 fixes: 1 accepted, 1 refused, 1 unused. Conflicts go from 4 to 2.
      Line 1, "All news": accepted. It reaches 2 links on 2 pages, and helps 2 pages.
      Line 2, "Details": refused. It reaches 1 link on 1 page, and clashes on 1 page:
        On https://intranet.example/hr/ it sounds like link 1, "Details"
      Line 3, "Skip to content": unused. It reaches no link.

The usual report follows, for the site with the accepted fixes made. The accepted fixes and its proposals can be adopted in any order.

## Reporting on one section
To send a department its own part, give the address that its pages are under:

    out/links-heard --section https://intranet.example/it examples/intranet.jsonl

The report names the section, and its totals, shared problems and conflicts cover only the pages there:

    Section https://intranet.example/it/
    Checked 4 links on 1 page. Found 1 conflict on 1 page.
    Proposed 2 labels, and left 0 links for a person.

That section has `/it`, `/it?p=2` and `/it/kit/laptops`, but not `/it-old/`, `/IT/`, or a page with another scheme, host or port. Conflicts on other pages don't give exit 1, but a bad line anywhere stops the run. An address that isn't a page's absolute address, that has a query, or that has no page in the extract gives exit 2 and no report.

With `--fixes` too, "Conflicts go from 3 to 1" counts the section's conflicts. Each fix is still judged and counted on the whole site, so a clash on another department's page is listed too, and refuses the fix, which gives exit 1. To change just one page, give the fix a `page`.

## What's proved, and what's only tested
A proof covers every input, and a test covers examples and generated inputs. Many tests compare the program with a *model*, which is a slow, plain version of the rules.

The proofs start once the input has been read, and stop before the report is printed. They take as given where each link leads, which words and comparison signs a text has, how it sounds, and which pages are in a section. So a mistake in one of those can still give a wrong report. They're also about runs that finish, and don't rule out a crash, as from running out of memory. Indexes and sums are checked at run time, and so is that Python gives one answer for each href.

### Which links conflict
It's proved that a link gets a label or goes to a person exactly if it sounds like a link to another place on its page. So links to the same place never conflict with each other, and no conflict is missed.

Which links lead to the same place is only tested. That covers reading the extract, and resolving its addresses in Python. Generated addresses are respelled and changed in the ways that NOTES.md lists, and their paths are compared with a model of how a browser follows them.

What sounds alike is only tested too. That covers finding a text's spoken words, telling a comparison sign from decoration, and that a silent arrow changes no sound. Every emoji, compatibility character and digit is tried, and signs are compared with a model.

### Whether a label is distinct
It's proved that a proposed label doesn't sound like a link to another place on its page, as that's worded today or as it's proposed. So you can adopt some of a page's proposals and leave the rest.

It's only tested, against a model, that a link gets a short label when its headings allow one, and goes to a person when they don't.

### What a label says
It's proved that a label has only words from its link and that link's headings, spelled as they are there, and that it keeps every word of the link's wording. Comparison signs count as words. If it has a word that could only have come from a heading with such a sign, it keeps all of that heading's words too. It's also proved that the step which shortens headings leaves one whole if it finds a negation, a band such as "18 – 25", a minus sign or a comparison sign there.

The rest is only tested:
- Negations, bands and minus signs are found, and a label has all of a heading with one, or doesn't use that heading. Footnote marks are tried with negations, and the other two are compared with a model.
- A label begins with its link's wording and adds something to it, and has its words in the right order and the right number of times.
- A printed label keeps its words, and its wording's minus sign. It has just the comparison signs of its wording and headings, in order and as they're written. The signs are compared with models.
- A label drops all of a silent arrow from the end of a wording or a heading, and a capital "A" is cut as a "B" would be, wherever it counts as a name.

### What the report lists
It's proved that each link in a conflict is recorded once, with its number and its label or its reason for going to a person, under the right page, sound and place. Each conflict has at least two places, and the counts of links and pages checked are right. Shared problems are in order of how many pages they list, and each lists at least two.

The printed report, its other totals and the exit code are only tested, against a model. So is that every shared problem is listed, with the right pages, the right label and count, and ties in the right order.

### Whether a fix can be made
These are proved of the fixes that are tried in one run:
- A fix is unused exactly if it reaches no link, and refused exactly if it clashes on a page that it reaches.
- An accepted label doesn't sound like a link to another place on any page that its fix reaches, whichever accepted fixes are made. Nor does a proposed label, on the pages that it's proposed on.
- A link gets the label of an accepted fix that reaches it, and is left as it is if none does. The promises above then hold of the reworded site, so no conflict that's left is missed.

Reading the fixes is only tested, and so is that the command passes the accepted ones on to the proved code. The printed verdicts, with their counts and what a refusal names, are compared with a model, as are the exit code and the proposals that are left.

### What a section's report covers
It's proved that every conflict on a section's pages is recorded, and none from another page, and that the counts of links and pages checked are the section's. A section makes no difference to whether a fix is accepted, refused or unused.

Reading a section's address is only tested, and so is that the command passes it on to the proved code. Which pages are in it, and its numbers in "Conflicts go from 3 to 1", are compared with models. Its report is compared with the one that its pages would get alone.

## Limits
The limits that can mislead someone come first.

### Labels
Nothing checks that a label reads well, or means what its heading does.
- **A cut can reverse a warning.** Negations are English only, so "Nicht erlaubt: Aufzug im Brandfall benutzen" (not allowed: using the lift in a fire) is cut to "Aufzug im Brandfall benutzen". In English, "Chemicals to avoid in the wet lab" is cut to "wet lab". A heading with "shouldnt" can be cut too. So can one with "mustn´t", since ´, \` and ′ aren't apostrophes, and one with "notᵃ", since only superscript digits count as footnote marks.
- **A sign can be lost.** Since "More >" is common, `<`, `>` and "=>" are kept only before a digit or a currency sign. So "< GBP 500", "> US$900", "< .5 FTE", "< -5 °C", "< five years" and "=> five years" lose theirs, while "< 2026 archive" keeps a decorative one. Symbols such as "≦", "⩽", "≠" and "✗" are silent, so "✗ Eligible contractors" gives "Eligible contractors". The hyphen in "- 80 °C" is taken for a bullet, and dropped.
- **A band can be cut to one of its ends.** A band is guessed from a lone dash or a joining word by a number that has a digit. So "Fees for staff aged 18 -- 25 years in London" is cut to "staff aged 18", and "five or more" can be cut too.
- **A label can describe both links.** With one link under "Forms" and another under "Forms" > "Tax", the first gets "Details: Forms". With "HR" > "Forms" and "HR" > "Pay" > "Forms", the first gets "Details: HR". A cut compares written words, so beside "Phase 2 for staff", "Guide to phase two for managers" is cut to "phase two".
- **A name can lose a part.** An "A" that opens a heading or follows a pause is taken for an article, so "A level results for staff in Leeds" and "Exams: A level results for staff" are cut to "level results". The other way round, a heading in capitals can keep an article. A name in single quotes can be cut, as "‘Cycle to Work scheme’" is to "Work scheme’".
- Half of a pair of quotes or brackets can stay. "Politique « Congés »" gives "Politique « Congés", "[ Draft ] Pay" gives "Draft ] Pay", and "Pay <draft>" gives "Pay <draft". Likewise "More<=>" keeps its "<".
- At most three labels are tried for a link, and another link's unused one counts as taken. So a link can go to a person though a longer label is free.

### Runs
- **An empty extract looks clean.** It gives "Found no conflicts" and exits with 0, so check the count of pages in case a crawl failed.
- **A second `--fixes` or `--section` replaces the first,** with no warning. Fixes that are tried in separate runs aren't checked against each other, so if two departments have their own, put them in one file.
- **A misspelled `page` widens a fix to the whole site,** since a field such as `"Page"` is skipped as unknown.
- **A section can be wider or narrower than it looks.** Its `#` is ignored, so `--section https://intranet.example/#/it` reports on the whole host. The section `https://intranet.example/hr/` leaves out `/hr;jsessionid=1` and the `http:` pages under /hr.
- **A proposal is checked only on the pages that it's proposed on.** Before you put one in a template, try it with `--fixes`.
- One page with a `base` of `about:blank` stops the whole run, with exit 2 and no report.

### Sound
The program only guesses what a screen reader says, so it can miss a conflict or report a false one.
- **Numbers can run together.** "1½" conflicts with "11/2" but not with "1 1/2", "Q1'26" with "Q126" but not with "Q1 '26", and "Band 5¹" with "Band 51".
- **Case is heard in Turkish,** so "İLETİŞİM" doesn't conflict with "İletişim".
- **Some arrows are heard.** "<= Back" doesn't conflict with "Back", nor "=> 2027 calendar" with "2027 calendar".
- Some marks that matter aren't heard. ".5 FTE" conflicts with "5 FTE", "Grade A\*" and "Grade A-" with "Grade A", and "-20 °C" and "− 20 °C" with "20 °C".

### Addresses
- **Links that only a script tells apart aren't reported.** Several with `href="#"` count as one place, so check them by hand.
- **Pages whose addresses differ only after a `#` count as one page,** as `/#/hr` and `/#/it` do, so check those by hand too.
- **An encoded fragment is decoded.** `#/files/a%2Fb` and `#/files/a/b` count as one place, and `#/search?team=R%26D` is printed as `#/search?team=R&D`.
- Drive letters and Windows paths aren't understood. `file:///S:/a` conflicts with `file://S:/a`, `file://localhost/S:/a` and `S:\a`, and `file://srv/a` with `file://///srv/a`. On a page that's on a drive, a link from the root, or with too many `..`, loses the drive.
- Spaces count in `mailto:` and `smb:`. So `mailto:a@x,b@x` conflicts with `mailto:a@x, b@x`, and `smb://srv/HR Forms` with `smb://srv/HR%20Forms`. A phone number also conflicts with a copy that has invisible direction marks.
- An action's run of spaces is printed as one space. So if you copy the report's `javascript:show(1, 2)` into a fix, it misses a link that has two spaces there.
- Some addresses that a browser opens are called invalid, such as `https:///intranet.example/a`, or a Hebrew host name that ends in a digit. As a page's `url`, one stops the run.

### Cost
- A million links on 10,000 pages take about half a minute and 500 MB, but only when few of them conflict. Just 200,000 links, all in conflicts, took 19 s and 233 MB, and a million took 103 s and 1.2 GB.
- Ten thousand fixes usually add a fifth or less to the time for a million links. But thousands of copies of one refused fix are slow: 10,000 took 165 s on 100,000 pages, against 31 s for the audit.
- Each label that fixes give to two different places is compared on every page that it reaches. With 5,000 of those as alternatives for a link that's on every page, a run took 1.6 times as long as the audit on 10,000 pages, and 3.6 times on 100,000.
