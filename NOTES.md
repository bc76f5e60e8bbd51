# Notes

## Open questions
- **What does the office's extract look like?** SPEC.md gives no format. The program reads JSON Lines, with a page on each line.
- **How alike is "sound alike"?** It's taken to mean the same spoken words, whatever the case, spacing or silent punctuation. Homophones such as "mail" and "male" count as different.
- **What is "one fix"?** It's taken to be rewording one link that several pages repeat, as a menu or a footer does. The extract doesn't say which links come from a template, so links with the same sound and destination count as one.

## Rules that must always hold
1. Links that go to the same place are never reported as conflicting with each other.
2. No conflict is missed: every link that sounds like a link to somewhere else on its page gets a proposed label, or goes to a person.
3. A proposed label uses only words from its link and that link's headings.
4. A proposed label never sounds like another destination's label on that page, whether that's its present wording or its proposed one.
5. Links that their headings can't tell apart go to a person, and get no made-up difference.
6. A shared problem counts each page once, and the fix that helps the most pages comes first.
