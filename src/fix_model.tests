// A slow, plain version of the rules for the office's fixes in README.md and NOTES.md. It calls
// none of the program's code.
import ./report_model { each_once }
import ./samples

// Some of these sound like the proposals that the others get.
pub table Wording | text: Str     | heard: Str {
  more            | "More"        | "more"
  shouted         | "MORE"        | "more"
  more_pay        | "more pay"    | "morepay"
  more_leave      | "More: leave" | "moreleave"
  help            | "Help"        | "help"
  icon            | "»"           | ""
}

pub type Label = Wording where it != :icon
pub type Heading = pay | leave | tax
pub type PageName = hr | it

// With no page, it's a bare fragment.
pub type Address = within(page: PageName?, is_list: Bool) | mail

pub data ModelLink { page: PageName, wording: Wording, href: Address, heading: Heading? }
pub data ModelFix { wording: Wording, to: Address, label: Label, page: PageName? }
pub data ModelSite { links: List<ModelLink>, fixes: List<ModelFix> }

fn Address.text(self) -> Text {
  :within(page, is_list) = self else return "mailto:hr@i.test"
  fragment = if is_list { "#list" } else { "#" }
  if page is some(name) { "/{name}{fragment}" } else { fragment }
}

fn Address.opened_from(self, current: PageName) -> Address {
  if self is :within(none, is_list) { :within(current, is_list) } else { self }
}

// Each link has a line of its own, so a page's lines may be apart.
pub fn ModelSite.extract(self) -> Text {
  @links
    .map(link => {
      samples.page(link.page.name, [
        samples.link(link.wording.text, link.href.text(), [link.heading?.name else ""]),
      ])
    })
    .join("")
}

pub fn ModelSite.lines(self) -> List<Text> {
  @fixes.map(fix => samples.fix(fix.wording.text, fix.to.text(), fix.label.text, fix.page?.name))
}

pub fn ModelLink.is_beside_other(self, other: ModelLink) -> Bool {
  other.page == @page and other.href.opened_from(@page) != @href.opened_from(@page)
}

fn ModelLink.is_rival(self, other: ModelLink) -> Bool {
  @is_beside_other(other) and other.wording.heard == @wording.heard
}

pub fn ModelFix.reaches(self, link: ModelLink) -> Bool {
  @wording.heard == link.wording.heard
    and @to.opened_from(link.page) == link.href.opened_from(link.page)
    and (@page else link.page) == link.page
}

// Gives a line for each page that the fix clashes on.
fn ModelSite.clashes(self, fix: ModelFix) -> List<Text> {
  each_once(@links.map(link => link.page)).filter_map(page => {
    on_page = @links.filter(link => link.page == page)
    own = try on_page.first_where(link => fix.reaches(link))
    start = "    On http://i.test/{page} it sounds like"
    for at, link in on_page {
      if own.is_beside_other(link) and link.wording.heard == fix.label.heard {
        return "{start} link {at + 1}, \"{link.wording.text}\"\n"
      }
    }

    at = try @fixes.find_where(other => {
      other.label.heard == fix.label.heard
        and on_page.any(link => own.is_beside_other(link) and other.reaches(link))
    })

    "{start} the label on line {at + 1}\n"
  })
}

fn ModelSite.accepted(self) -> List<ModelFix> {
  @fixes.filter(fix => @links.any(link => fix.reaches(link)) and @clashes(fix).is_empty())
}

// Where there are alternatives, this makes the last, and the program needn't.
fn ModelSite.reworded(self) -> List<ModelLink> {
  accepted = @accepted()
  @links.map(link => {
    ModelLink {
      ..link,
      wording: accepted.last_where(fix => fix.reaches(link))?.label else link.wording,
    }
  })
}

fn in_conflict(links: [ModelLink]) -> List<ModelLink> {
  links.filter(link => links.any(other => link.is_rival(other)))
}

fn conflict_count(links: [ModelLink]) -> Int {
  each_once(in_conflict(links).map(link => (link.page, link.wording.heard))).size
}

fn page_count(links: [ModelLink]) -> Int { each_once(links.map(link => link.page)).size }

// Here a section is one page, and none is the whole site.
fn within(section: PageName?, links: [ModelLink]) -> List<ModelLink> {
  links.filter(link => (section else link.page) == link.page)
}

pub fn ModelSite.exit_code(self, section: PageName? = none) -> Int {
  is_any_refused = @fixes.any(fix => not @clashes(fix).is_empty())
  if is_any_refused or conflict_count(within(section, @reworded())) > 0 { 1 } else { 0 }
}

// Returns the report from "Tried" to its first blank line.
pub fn ModelSite.opening(self, section: PageName? = none) -> Text {
  accepted = @accepted().size
  refused = @fixes.count(fix => not @clashes(fix).is_empty())
  today = conflict_count(within(section, @links))
  left = conflict_count(within(section, @reworded()))
  var lines = "Tried {@fixes.size.with_noun("fix", "fixes")}: {accepted} accepted, "
    + "{refused} refused, {@fixes.size - accepted - refused} unused. "
    + "Conflicts go from {today} to {left}.\n"
  for at, fix in @fixes {
    lines.add("  Line {at + 1}, \"{fix.label.text}\": {@verdict(fix)}")
  }

  lines
}

fn ModelSite.verdict(self, fix: ModelFix) -> Text {
  reached = @links.filter(link => fix.reaches(link))
  if reached.is_empty() { return "unused. It reaches no link.\n" }

  reach = "It reaches {reached.size.with_noun("link")} on {page_count(reached).with_noun("page")}"
  clashes = @clashes(fix)
  if not clashes.is_empty() {
    return "refused. {reach}, and clashes on {clashes.size.with_noun("page")}:\n{clashes.join("")}"
  }

  helped = page_count(in_conflict(@links).filter(link => fix.reaches(link)))
  "accepted. {reach}, and helps {helped.with_noun("page")}.\n"
}

// Gives each link's proposal, or "person", or "" if it's in no conflict once the fixes are made.
pub fn ModelSite.remedies(self) -> List<Text> {
  accepted = @accepted()
  links = @reworded()
  links.map(link => {
    if not links.any(other => link.is_rival(other)) { return "" }
    heard = link.draft(links) else return "person"
    for at, other in links {
      taken = [@links[at].wording.heard, other.draft(links) else ""]
        + accepted.filter(fix => fix.reaches(@links[at])).map(fix => Text(fix.label.heard))
      if link.is_beside_other(other) and taken.has(heard) { return "person" }
    }

    "{link.wording.text}: {link.heading?.name else ""}"
  })
}

// With one heading at most, a link has one draft at most. This is how it sounds.
fn ModelLink.draft(self, links: [ModelLink]) -> Text? {
  heading = try @heading
  rivals = links.filter(other => @is_rival(other))
  if @wording is :icon or rivals.is_empty() or rivals.any(rival => rival.heading == heading) {
    return none
  }

  "{@wording.heard}{heading}"
}

// A fix that's drawn freely seldom reaches anything, so most are drawn from a link.
pub type DrawnFix =
  | free(ModelFix)
  | for_link(position: u8, label: Label, page: PageName?)
  | for_place(position: u8, label: Label)

pub data Drawn { links: List<ModelLink>, fixes: List<DrawnFix> }
  where 1 <= links.size <= 10 and fixes.size <= 5

pub fn Drawn.site(self) -> ModelSite {
  fixes = @fixes.map(drawn => match drawn {
    :free(fix) => fix
    :for_link(position, label, page) => {
      link = @links[Int(position) % @links.size]
      ModelFix { wording: link.wording, to: link.href, label, page }
    }
    :for_place(position, label) => {
      link = @links[Int(position) % @links.size]
      ModelFix { wording: link.wording, to: link.href.opened_from(link.page), label, page: none }
    }
  })

  ModelSite { links: @links, fixes }
}
