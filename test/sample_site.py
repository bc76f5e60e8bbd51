"""The links of a large intranet, for the scripts in this folder."""

SITE = "https://i.test"


def link(text, href, *headings):
    return {"text": text, "href": href, "headings": headings}


MENU = [link(f"Team {n}", f"/teams/{n}", "Menu") for n in range(88)]
FOOTER = [link("More", "/news", "News"), link("More", "/jobs", "Jobs")]
BODY = [link("Details", f"grant-{n}", "Grants", f"Grant {n}") for n in range(10)]

# A page with these 100 links has two conflicts, one of which all such pages share.
USUAL_LINKS = MENU + FOOTER + BODY


def page(path, links=USUAL_LINKS):
    return {"url": f"{SITE}/{path}", "links": links}
