"""The Python side of urls.stet."""
from __future__ import annotations

import re
from collections.abc import Callable
from encodings.idna import nameprep
from functools import lru_cache
from ipaddress import IPv6Address
from urllib.parse import SplitResult, quote, unquote, unquote_to_bytes, urljoin, urlsplit

# stet writes this package.
from stet import Url

# The schemes whose addresses have a host and a path, each with its default port.
DEFAULT_PORTS = {"http": 80, "https": 443, "ftp": 21, "file": None}

SPACE_AND_CONTROLS = "".join(map(chr, range(0x21)))
PLAIN_PUNCTUATION = "!$'()*,:;@"
PHONE_PUNCTUATION = re.compile(r"[-./()\s\u2010-\u2015]")
MAX_HOST_LENGTH = 254  # This is the limit in DNS, with a final dot.
HOST_DOTS = re.compile(r"[.\u3002\uff0e\uff61]")
ENCODED_DOTS = {"%2e": ".", "%2e.": "..", ".%2e": "..", "%2e%2e": ".."}


def resolve(base: str, hrefs: list[str]) -> list[Url | None]:
    return [resolve_one(base, href) for href in hrefs]


def resolve_one(base: str, href: str) -> Url | None:
    try:
        href = trim(href)
        scheme = urlsplit(href.partition("\\")[0]).scheme  # A backslash ends a host too.
        if scheme and scheme not in DEFAULT_PORTS:
            return Url(f"{scheme}:{standard_action(scheme, href[len(scheme) + 1:])}", "")
        return standard_url(join(base, href))
    except ValueError:  # This is how urllib.parse refuses a host or a port.
        return None


def resolve_base(page: str, href: str) -> str | None:
    try:
        own = standard_url(join("", trim(page)), keep_slashes=True).address
        return standard_url(join(own, trim(href)), keep_slashes=True).address
    except ValueError:
        return None


def trim(href: str) -> str:
    return re.sub(r"[\t\r\n]", "", href.strip(SPACE_AND_CONTROLS))


def join(base: str, href: str) -> str:
    """Calls urljoin, allowing for the common cases in which it differs from a browser."""
    base, href = for_urljoin(base), for_urljoin(href)
    if re.match(r"([A-Za-z]+:)?//([/?#]|$)", href):
        base = base.partition("//")[0]  # urljoin would use the base's host for an empty one.
    if href.startswith("?"):
        base = base.partition("?")[0]  # urljoin would keep the base's query for a bare "?".
    return urljoin(base, href).replace(";", "")


@lru_cache(maxsize=4096)  # A page's base comes up again for each of its links.
def for_urljoin(href: str) -> str:
    """Respells an href so that urljoin sees the segments that a browser does.

    urljoin would drop a ";" at the end of a path, so each is encoded. That frees ";" to stand for
    an empty segment, which urljoin would drop before a ".." could cancel it.
    """
    start, rest = re.match(r"([^?#]*)(.*)", href.replace(";", "%3B")).groups()
    server, path = re.match(r"((?:[A-Za-z]+:)?//[^/]*|)(.*)", start.replace("\\", "/")).groups()
    segments = re.sub("/(?=/)", "/;", path).split("/")
    return server + "/".join([ENCODED_DOTS.get(name.lower(), name) for name in segments]) + rest


def standard_action(scheme: str, rest: str) -> str:
    """Returns the standard spelling of what follows a scheme such as mailto or javascript."""
    if scheme == "mailto":
        recipients, _, headers = rest.partition("?")
        query = "?" + "&".join(map(standard_mail_header, headers.split("&"))) if headers else ""
        return standard_recipients(recipients) + query
    if scheme == "tel":
        return respell_text(rest, lambda number: PHONE_PUNCTUATION.sub("", number), "#&+=?")
    return rest


def standard_recipients(recipients: str) -> str:
    return respell_text(recipients, str.lower, "+").lower()


def standard_mail_header(header: str) -> str:
    """Unlike a page's query, this has names with no case, and a "+" that isn't a space."""
    name, mark, value = header.partition("=")
    name = respell_text(name, str.lower, "+")
    if name in ("to", "cc", "bcc"):
        return name + mark + standard_recipients(value)
    return name + mark + respell(value, "+/?=")


@lru_cache(maxsize=4096)  # A menu's links come up again on every page.
def standard_url(absolute: str, keep_slashes: bool = False) -> Url:
    parts = urlsplit(absolute)
    if parts.scheme not in DEFAULT_PORTS:
        raise ValueError("the address isn't absolute")

    path = standard_path(parts.path)
    if not keep_slashes:
        path = re.sub("//+", "/", path)

    address = f"{parts.scheme}://{standard_authority(parts)}{path}"
    if parts.query:
        address += "?" + standard_query(parts.query)

    # HTML defines "#top", in any case, as the top of the page.
    fragment = respell(parts.fragment, "&+=/?")
    return Url(address, "" if fragment.lower() == "top" else fragment)


def standard_authority(parts: SplitResult) -> str:
    if not parts.hostname and parts.scheme != "file":
        raise ValueError("the host isn't valid")

    user, mark, server = parts.netloc.rpartition("@")
    if server.startswith("["):
        host = f"[{IPv6Address(parts.hostname)}]"
    else:
        host = standard_host_name(server.partition(":")[0])  # hostname may turn a Σ into a ς.
    if parts.port not in (None, DEFAULT_PORTS[parts.scheme]):
        host += f":{parts.port}"

    return respell(user, "&+=") + mark + host


def standard_host_name(host: str) -> str:
    name = unquote(host, errors="strict")
    name = name.lower() if name.isascii() else international_name(name)
    if re.search(r"[\x00-\x20#%/:?@\[\\\]]", name):  # With one, it could read as another host.
        raise ValueError("the host isn't valid")
    return name


def international_name(name: str) -> str:
    if len(name) > MAX_HOST_LENGTH:  # Encoding it would take quadratic time.
        raise ValueError("the host is too long")
    encoded = ".".join(map(international_label, HOST_DOTS.split(name)))
    return encoded.encode("idna").decode()  # This refuses a label that's empty or too long.


def international_label(label: str) -> str:
    """Like the idna codec, but keeps ß and ς as a browser does, since ss and σ are other hosts."""
    label = re.sub("[^ßς]+", lambda run: nameprep(run[0].lower()), label.replace("ẞ", "ß"))
    return label if label.isascii() else "xn--" + label.encode("punycode").decode()


def standard_path(path: str) -> str:
    # urljoin removes dot segments only from some hrefs, so it's done for all.
    kept: list[str] = []
    segments = [respell(segment, "&+=") for segment in path.removeprefix("/").split("/")]
    for segment in segments:
        if segment == "..":
            del kept[-1:]
        elif segment != ".":
            kept.append(segment)
    if segments[-1] in (".", ".."):
        kept.append("")
    return "/" + "/".join(kept)


def standard_query(query: str) -> str:
    def standard_parameter(parameter: str) -> str:
        name, mark, value = parameter.replace("+", " ").partition("=")
        return respell(name, "/?") + mark + respell(value, "/?=")

    return "&".join(map(standard_parameter, query.split("&")))


def respell(part: str, also_plain: str) -> str:
    """Percent-encodes the same characters, whichever of them were encoded before."""
    return quote(unquote_to_bytes(part), safe=PLAIN_PUNCTUATION + also_plain)


def respell_text(part: str, change: Callable[[str], str], also_plain: str) -> str:
    """Like respell, but changes the text while it's decoded."""
    text = change(unquote(part, errors="surrogateescape"))
    return quote(text, safe=PLAIN_PUNCTUATION + also_plain, errors="surrogateescape")
