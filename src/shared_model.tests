// A slow, plain version of the rules for shared problems in README.md and NOTES.md. It calls none
// of the program's code.
import ./report_model { PageName, each_once }
import ./samples

pub table Wording | text: Str | heard: Str {
  more            | "More"    | "more"
  shouted         | "MORE"    | "more"
  less            | "Less"    | "less"
}

pub table Heading | text: Str {
  latest          | "Latest"
  archive         | "Archive"
  menu            | "Menu"
}

// With no page, the href is just a fragment.
pub type Target = within(page: PageName?, is_list: Bool) | mail | broken

pub data Mention { page: PageName, wording: Wording, target: Target, heading: Heading? }

pub fn Mention.line(self) -> Text {
  href: Text = match @target {
    :within(page, is_list) => "{page?.name else ""}#{if is_list { "list" } else { "" }}"
    :mail => "mailto:hr@i.test"
    :broken => "//["
  }

  samples.page(@page.name, [samples.link(@wording.text, href, [@heading?.text else ""])])
}

// `lines` is what the report says after the problem's rank.
pub data ModelProblem { pages: List<PageName>, lines: Text }

pub fn problems(site: [Mention]) -> List<ModelProblem> {
  listed = as_listed(site)
  var found = List<ModelProblem>()
  for page_count in reverse 2..=PageName.all.size {
    for fix in each_once(listed.map(mention => mention.fix(listed))) {
      repeats = listed.filter(mention => mention.fix(listed) == fix)
      pages = pages_of(repeats)
      if pages.size != page_count { continue }
      link = "\"{repeats[0].wording.text}\", which leads to {fix.target.shown()}"
      found.push(ModelProblem {
        pages,
        lines: "{page_count} pages: {link}\n    {advice(repeats, site)}\n",
      })
    }
  }

  found
}

// Returns the links that are in a conflict, in the order that the report's pages list them.
fn as_listed(site: [Mention]) -> List<Mention> {
  site
    .filter(mention => site.any(other => mention.is_rival(other)))
    .sorted_by(
      mention => (
        site.find_where(other => other.page == mention.page) else 0,
        site.find_where(other => mention.is_alike(other)) else 0,
        site.find_where(other => mention.is_alike(other) and not mention.is_rival(other)) else 0,
      )
    )
}

fn Mention.is_alike(self, other: Mention) -> Bool {
  other.page == @page and other.wording.heard == @wording.heard
}

fn Mention.is_rival(self, other: Mention) -> Bool { @is_alike(other) and other.place() != @place() }

// A link to its own page is a jump.
fn Mention.place(self) -> Target {
  if @target is :within(page, is_list) and page == @page { :within(none, is_list) } else { @target }
}

data Fix { heard: Text, target: Target }

fn Mention.fix(self, listed: [Mention]) -> Fix {
  heard = @wording.heard
  if @place() is :within(none, is_list) {
    target = Target.within(@page, is_list)
    if listed.any(
      other => other.page != @page and other.wording.heard == heard and other.target == target
    ) {
      return Fix { heard, target }
    }
  }

  Fix { heard, target: @place() }
}

// With one heading at most, and these wordings, a label is never taken.
fn Mention.label(self, site: [Mention]) -> Text? {
  heading = try @heading
  if @target is :broken or site.any(other => @is_rival(other) and other.heading == heading) {
    return none
  }

  "{@wording.text}: {heading.text}"
}

fn advice(repeats: [Mention], site: [Mention]) -> Text {
  total = pages_of(repeats).size
  for count in reverse 1..=total {
    for label in repeats.filter_map(mention => mention.label(site)) {
      if pages_of(repeats.filter(mention => mention.label(site) == label)).size != count {
        continue
      }

      if count == total { return "Proposed on all of them: \"{label}\"" }
      return "Proposed on {count} of them: \"{label}\". A person should check the rest."
    }
  }

  "Needs a person: no label was proposed."
}

fn pages_of(mentions: [Mention]) -> List<PageName> {
  each_once(mentions.map(mention => mention.page))
}

fn Target.shown(self) -> Text {
  match self {
    :within(none, false) => "the top of the same page"
    :within(none, true) => "#list within the same page"
    :within(some(page), false) => "the page http://i.test/{page}"
    :within(some(page), true) => "the page http://i.test/{page}#list"
    :mail => "the action mailto:hr@i.test"
    :broken => "the invalid address //["
  }
}
