# Notes

## Open questions
None.

## Rules that must always hold
1. Links that go to the same place are never reported as conflicting with each other.
2. No conflict is missed: every link that sounds like a link to somewhere else on its page gets a proposed label, or goes to a person.
3. A proposed label uses only words from its link and that link's headings. Comparison signs count as words.
4. Whichever proposals and accepted fixes are adopted, none of their labels sounds like a link to another place on any page that it reaches, whether that link has its present wording or a new one. A proposal reaches only the pages that it's proposed on.
5. Links that their headings can't tell apart go to a person, and get no made-up difference.
6. A shared problem counts each page once, and the fix that helps the most pages comes first.
7. A proposed label never cuts a heading that has a negation, a joiner by a number, a comparison sign, or a minus sign with spaces and then a digit after it. Such a heading appears whole, or not at all. The label keeps each of those signs as it's written, in its wording and in the headings that it uses.
8. A fix is refused only for a real clash, and a refused or unused fix rewords nothing.
9. Wordings that differ only by a silent arrow sound alike.

With `--fixes`, rules 1 to 7 are about the site with the accepted fixes made. With `--section`, rules 2 and 6 are about the section's pages, and no conflict on another page is counted, but rules 4 and 8 are still about the whole site.

## Other rules
These are the rules that neither SPEC.md nor README.md gives.

Reading the input
- Lines for the same page are merged, and its links are numbered from 1 in the order given.
- A page's `url`, a fix's `page` and a section's address are all read alike, so a fragment or an empty query is ignored. A null `page` is the same as none.
- In the extract and the fixes, blank lines and unknown fields are skipped, though a blank line counts in the line numbers. Any other bad line stops the run, with "line N" or "fixes line N" and no report.
- A section's address is checked first, then the fixes, and then every line of the extract. Only then is a section refused for having no page. A page with no links counts as a page.

Destinations
- These don't make a different place: the case of a scheme, a host or a mail address, a default port, dot segments, repeated slashes in a path, backslashes for slashes, optional percent-encoding, an empty query, the zeros in an IPv6 host, and a phone number's punctuation.
- Dot segments are followed as in a browser, before repeated slashes are merged, so `/a//../b` is `/a/b`.
- In a mail link, a header's name has no case, and a `+` isn't a space.
- A phone number's punctuation is its spaces, dashes, dots, slashes and round brackets. Any action but mailto: and tel: is compared as it's written after its scheme.
- These do: http or https, ß or ss in a host, a dot at its end, a path's case, a trailing slash, the order of a query, and a fragment. Redirects aren't followed.
- A link to its own page is a jump, however it's spelled. No fragment, `#` and `#top` all mean the top of a page.
- An href that can't be resolved, such as one whose host has a stray `%` or an encoded `/`, is a place of its own. It's reported only if it's in a conflict, and then goes to a person.

Sound
- Wordings sound alike if they have the same spoken words. Homophones such as "mail" and "male" differ.
- Case, spacing, invisible characters, Unicode compatibility forms, punctuation, arrows and emoji aren't heard. Accents, the gaps between numbers, decimal points, `& + # % @ =`, currency signs and comparison signs are. So is the digit on a keycap emoji.
- "&" sounds like "and", and "zero" to "twelve" like their digits. Spacing isn't heard there either, so "D1", "D one" and "Done" sound alike. Those words, and the fillers and joiners below, are English only.
- `≤` and `≥` are always comparison signs. `<`, `>`, `<=` and `>=` are if the next thing in the same wording or heading, after any spaces, is a digit or a currency sign, unless they come directly after `<`, `>`, `-` or `=`, as in "-> 2027". Any other `<` or `>` is silent.
- "=>", with one "=" or several, is a silent arrow, unless the next thing after any spaces is a digit or a currency sign. Then each "=" is heard, and a cut never parts it from that number. Any other "=" is heard too, as in "<= Back".
- Invisible characters and compatibility forms make no difference to signs or arrows either, so "＜５" has a sign, and so has "< ½ day".
- A comparison sign is a word of its own. `<=` sounds like `≤`, and `>=` like `≥`. Otherwise they all differ, and none sounds like words such as "less than".
- Links with no spoken words all sound alike. If they conflict, they go to a person.

Labels
- A label is the link's wording, a colon, and the headings that it needs, outermost first. Going outward from the link, a heading is needed if it rules out a link to another place. One that has no words, or only repeats the wording, is ignored.
- A label drops the whole of a silent "=>", or of "->" with any number of hyphens, from the end of a wording or a heading, even where it touches a word.
- The minus sign of rule 7 is − (U+2212), and it isn't heard. Its digit may be in any form, as in "− ½". A hyphen or a dash that opens a text and has a space after it is a bullet, and is dropped.
- Decoration in front of a comparison sign or such a minus sign is dropped. That includes a bullet, an arrow or an emoji that touches the sign, as in "•≥ grade C", but not a bracket or a quote. A touching "=>" stays, and so does a "->" that touches a minus sign, though neither is heard.
- A link goes to a person if another that sounds alike, and leads elsewhere, has all of its headings in the same order, counting outward from the link.
- A heading of over five words is cut to a phrase of two to five, between filler words or punctuation, if that phrase has a word that the conflict's other headings lack and doesn't just repeat the link's wording, and rule 7 allows it. Headings that sound alike count as one, with the words of them all.
- A capital "A" counts as "B" would, whatever touches it, unless it opens the heading or directly follows punctuation that a heading can be cut at. Then it's a filler. That punctuation is `, : ; ? !` at the end of a word, or a silent mark between spaces, such as a dash, but not a word's full stop. Case isn't heard, so another heading with "a" doesn't lack the word "A".
- A negation is a whole word, in any case, whatever punctuation or superscript digits are next to it, so "Nobody's", "shouldn't've" and "not¹" each have one. It's either a word that ends in n't, with a straight or a curly apostrophe (’ ‘ ʼ), or one of: arent, cannot, cant, doesnt, dont, except, excluding, isnt, neither, never, no, nobody, non, none, nor, not, nothing, nowhere, unless, without, wont.
- A joiner is by a number if it's directly before one, or is the first or second token after one. The tokens are what's between a heading's spaces, once the decoration at its ends is dropped, and one that's invisible doesn't count. A number is a token with a digit, in any form, such as "B2", "½" or "m²".
- A joiner is a lone dash (- – —), or one of: and, from, least, most, or, to. Its case and the punctuation that touches it make no difference. So "and/or" is one, but "day-to-day", "--" and "->" aren't.
- If the label is taken, the whole headings are tried, and then one more heading. A label that two destinations could both have goes to neither.
- Two links to one place may get different labels, since each uses its own headings.
- The report leaves direction marks out of wordings, headings and labels, and shows a control character as U+FFFD.

Shared problems
- One fix is the rewording of one link that several pages repeat, as a menu or a footer does. Links with the same sound and destination count as one.
- Problems that tie on pages are in the order that the pages' conflicts first list them.
- Jumps to the same fragment count as one link across pages. But if other pages' conflicts have that wording for that very page and fragment, the jump counts with those.
- The label shown is the one proposed on the most pages, and the first listed if several tie.

The office's fixes
- A fix reaches every link whose present wording sounds like its `text` and that leads to its `to`, in a conflict or not. So one fix never reaches a link by way of another's label.
- `to` is compared as destinations are. On the page that it names, it means the matching jump. A bare `#fragment` doesn't reach an href that a page's `base` sends elsewhere. No fix can reach an invalid address.
- Rules 3 and 7 don't apply to a fix's label.
- A fix can clash with a wording that another fix would change, and with the label of a fix that's refused. One clash refuses it everywhere.
- Each page that a fix clashes on is listed once, in the extract's order, with its first clashing link, or if there's none, its first clashing line.
- A fix helps a page if a link that it reaches there is in a conflict today.
- Several fixes may reach one link, as alternatives. The rest of the report is the same whichever accepted one is made.
- A refused fix's label is still free for a proposal.
- The fixes' counts have commas, as in "1,200 accepted". A line's number has none, like a link's.

Sections
- An address names the same section with or without a final slash, and is shown with one.
- A page is in the section if it has the same scheme, host and port, and its path is the section's or lies below it. Its query makes no difference, and nor does a user name in either address.
